// The calls that the scenes in main.tests make.
import json
import server/scenarios { Reply, TestClient, as_user }

pub const admin_token: Str = "the admin's token for tests"

pub fn with_token(name: Str, token: Str) -> TestClient {
  as_user(name).with_header("authorization", "Bearer {token}")
}

pub fn group() -> TestClient { with_token("group", admin_token) }

pub fn named(name: Str) -> Text { json.object().put("name", name).finish() }

pub fn refusal(reply: Reply) -> Text { "{reply.status()} {reply.text_at("code")}" }
