# Notes

## Open questions about the spec
None.

## Rules that must always hold
1. Every active local code maps to exactly one live group category.
2. A merge or a split leaves each hotel's budget total for each month the same, to the cent. In a split, each part's amount in an open month is within a cent of its exact proportion, by the shares that apply to that month.
3. Where merged categories had different approval thresholds, the stricter one applies until a controller changes it. No merge or split lets spending escape an approval that it needed.
4. A change takes effect in every hotel at once or in none, only once, and never while a question is unanswered.
5. Nothing that a hotel enters while a change is being drafted is lost. Every supplier default, approval rule and line of an open month is in a live category.
6. A hotel's controller sees and changes only that hotel's books. Only a group controller proposes, cancels or activates a change, or closes months.
7. An answer counts only for the hotel, the draft and the subject that it was given for. It never places a code or a supplier that has a different name from the one it was given for. A split follows each answer that fits, and settles nothing else but the clear cases in README.md's table.
8. When revoking or replacing an account's token succeeds, no earlier token of that account works. Nor can one save anything by a request that had already begun.
9. Writes take turns. Of two that come over 0.1 s apart, at one instance of the server or at two, the earlier is never saved after the later. So other writes can't hold off an activation.
10. No new category, hotel or account gets a name that counts as the same as one that stays in use.
11. Once closing has succeeded, no line of a closed month is ever added, removed, moved or changed, even by a request that had already begun. Nothing reopens.
12. A copy of a month's budget is all or nothing, and changes no other month or hotel. If it succeeds, the month has the total of the one that was copied, to the cent. If it's refused, nothing changes.
13. A write saves nothing if it has an option that its route doesn't know, or an amount or a threshold with more than two digits after the point.

## Other rules

### A hotel's books
- Budgets, supplier defaults and approval rules each name a group category, and not a local code. A hotel has one budget line for a category in a month, and one approval rule for a category.
- A local code is never deleted, only made inactive. A change neither moves an inactive code nor asks about it, so one needs a live category to become active again.
- Spending of the threshold or more needs approval. A category with no rule needs no approval, so any rule is stricter than none.
- An approver is a name, and needn't have an account. The service doesn't take invoices or ask anyone for approval.

### Changes
- A change always makes new categories, with new ids, even if one keeps an old name. A category is in one draft at most.
- A retired category's name can be used again, and a proposed one's is reserved.
- A change repairs past months too, if they're open. A split divides those by today's codes or shares.
- The cents that rounding leaves over go to the parts that lost most by it, or else to the first of the change's parts, in whatever order the shares were sent.
- Activation uses the latest books and answers, even if they're newer than what the group controller last saw.
- An activation goes on if its caller is cut off. Sending it again is safe, and gets 409 `already_active` if the first took effect.
- Canceling a draft deletes it, with its answers. An activated change can't be undone, except by another change.

### Answers
- The group controller can't answer for a hotel, but can give it another controller, or issue a token for its controller and answer with that. Nothing stored says who gave an answer.
- An answer lapses while it doesn't fit the books, as a choice of approver does if the old rules no longer name that person, or all come to name the same one. It's kept, and counts again if the approver, the code, the supplier or its name comes back before activation, unless a new answer has replaced it.
- In a budget answer, a field that's null counts as left out. A merge checks such an answer as a split does, and then ignores it.

### Refusals
- A write's query, or a body where it takes none, gets its 400 at once, ahead of any 404, 409 or 422. A `?` with nothing after it isn't a query.
- If a budget answer has several faults, a 400 comes first, then 422 `not_a_target`, and then 409 `month_closed`.
- If a copy has several faults, a 400 comes first, then 422 `nothing_to_copy`, then 409 `month_closed`, and then 422 `category_not_live`.
- A path that names no month at all, such as `2027-13`, gets 404.
- The digits after an amount's point are counted as they're written, so `1.250e1` gets 400, and `12500e-3` is 12.50.

### Rows that an older build stored
These go on working, even where they couldn't be entered today:
- Two categories whose names have come to count as the same can be merged, and a draft that had already proposed one can be activated. A new category can take their name only by replacing them all. If two parts of a split have the same name, a code of that name is asked about.
- A name or an approver with nothing visible stays until it's next set, and such an approver can still be chosen in a draft.
- An answer that was stored without a name is for the one that its subject had at the upgrade, and was dropped if its supplier had been deleted.
- A budget line outside 2000 to 2099 is never closed. It can be read and deleted, and a change repairs it, but it can't be set. Such lines make a change take longer, and 12,000 months make a 100-way split's record too large to read, so delete those first.
