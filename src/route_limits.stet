// Limits that the routes of several modules share.
import server/http

// For the routes that work through every hotel.
pub const group_wide = http.Options { cpu: 2s, time_limit: 5m }
