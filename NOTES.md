# Notes

## Open questions about the spec
None.

## Rules that must always hold
1. Every active local code maps to exactly one live group category.
2. A merge or a split leaves each hotel's budget total for each month the same, to the cent.
3. Where merged categories had different approval thresholds, the stricter one applies until a controller changes it. No merge or split lets spending escape an approval that it needed.
4. A change takes effect in every hotel at once or in none, only once, and never while a question is unanswered.
5. Nothing that a hotel enters while a change is being drafted is lost, or left on a retired category, unless it's a line of a month that has been closed by the time of activation.
6. A hotel's controller sees and changes only that hotel's books. Only a group controller proposes, cancels or activates a change, or closes months.
7. An answer counts only for the hotel, the draft and the subject that it was given for. It never places a code or a supplier that has a different name from the one it was given for. A split follows each answer that fits, and settles nothing else unless it's clear.
8. When revoking or replacing an account's token succeeds, no earlier token of that account works. Nor can one save anything by a request that had already begun.
9. Writes take turns. Of two that come over 0.1 s apart, at one instance of the server or at two, the earlier is never saved after the later. So other writes can't hold off an activation.
10. No new category, hotel or account gets a name that counts as the same as one that stays in use.
11. Once closing has succeeded, no line of a closed month is ever added, removed, moved or changed, even by a request that had already begun. Nothing reopens.
12. Every line of an open month is in a live category.
13. In a split, each part's amount in an open month is within a cent of its share by the weights that apply to that month.
14. When a copy of a month's budget succeeds, the month's total is that of the month that was copied, to the cent, and all of it is in live categories.
15. A copy is all or nothing, and one that's refused changes nothing.
16. A copy changes no other month, and nothing at another hotel.
17. A write saves nothing if it has an option that its route doesn't know, or an amount or a threshold with more than two digits after the point.

## Other rules
- Budgets, supplier defaults and approval rules each name a group category, and not a local code. A hotel has one budget line for a category in a month, and one approval rule for a category.
- Spending of the threshold or more needs approval, so the lower threshold is the stricter. A category with no rule needs no approval, so any rule is stricter than none.
- The clear cases are those in README.md's table, and no others.
- Only a hotel's own controllers answer. The group controller can still edit that hotel's books, give it another controller, or issue a token for its controller and answer with that. Nothing stored says who gave an answer.
- A change repairs every month that's open when it's activated, including past ones. A split shares those out by today's codes or weights.
- A change has no limit across hotels. A 100-way split takes about 3 s for each hotel that has all 1,200 months open, so about ten such hotels make other writes get 503. Lines that are stored outside 2000 to 2099 add to that, and 12,000 months make a record too large to read, so delete those first.
- Activation uses the latest books and answers, even if they're newer than what the group controller last saw.
- A retired category's name can be used again, and a proposed one's is reserved.
- Stored names that have come to count as the same all go on working. Two such categories can be merged, and a draft that had already proposed one can be activated, even though that makes a look-alike live. A new category can take their name only by replacing them all. If two parts of a split have the same name, a code of that name is asked about.
- A code's name, a supplier's name and an approver need something visible too, whenever they're set. A stored one that has nothing visible stays until then, and such an approver can still be chosen in a draft.
- An approver is a name, and needn't have an account.
- A change always makes new categories, with new ids, even if one keeps an old name. A category is in one draft at most.
- Canceling a draft deletes it, with its answers. An activated change can't be undone, except by another change.
- A local code is never deleted, only made inactive. A change neither moves an inactive code nor asks about it, so one needs a live category to become active again.
- The cents that rounding leaves over go to the parts that lost most by it, or else to the first of the change's parts, in whatever order the weights were sent.
- In a budget answer, a field that's null counts as left out. If the answer has several faults, a 400 comes before 422 `not_a_target`, and that before 409 `month_closed`. A merge checks such an answer in the same way, and then ignores it.
- A copy into a closed month gets 409 `month_closed`, by rule 11. If a copy has several faults, a 400 comes first, then 422 `nothing_to_copy`, then that 409, and then 422 `category_not_live`.
- A budget line that's already stored outside 2000 to 2099 is never closed. It can be read and deleted, and a change repairs it, but its amount can't be set, and its month can't be copied, copied into or given weights of its own. A path that names no month at all, such as `2027-13`, gets 404.
- A write's query, or a body where it takes none, gets its 400 at once, ahead of any 404, 409 or 422. A `?` with nothing after it isn't a query.
- The digits after an amount's point are counted as they're written, so `1.250e1` gets 400, and `12500e-3` is 12.50.
- A merged budget line may come to more than the largest amount that can be entered.
- The choice of approver lapses if the old categories' rules no longer name that person, or all come to name the same one. No answer changes a threshold: edit the rule, before or after activation.
- An answer that stops fitting the books is ignored, but kept. It counts again if the approver, the code, the supplier or its name comes back before activation, unless a new answer has replaced it.
- An answer that was stored without a name is for the one that its subject had at the upgrade, and was dropped if its supplier had been deleted.
- While an activation or a closing runs, other writes wait for it. A closing takes about 1 s for each 100,000 lines that it closes. Reads go on meanwhile.
- An activation goes on if its caller is cut off. Sending it again is safe, and gets 409 `already_active` if the first took effect.
- The service keeps approval rules, but doesn't take invoices or ask anyone for approval.
