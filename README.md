# Hotel Expense Code Cleanup

An HTTP service on Postgres that merges and splits a hotel group's shared expense categories. For each hotel it drafts the changes to local codes, budget lines, supplier defaults and approval rules. It settles the clear cases, and asks that hotel's controller about the others. The group controller sees what's unanswered, and activates the change everywhere at once. They can also close finished months, which no edit or change then touches.

SPEC.md is the brief. NOTES.md has the open questions and the rules.

## Running it
Build it with `stet build`. It needs Postgres 14 or later, and creates its own tables.

    export ADMIN_TOKEN=$(openssl rand -hex 16)   # the first group controller's token
    kit/bin/with-database tmp/main &             # on a development database

To use a database of your own, set DATABASE_URL and run `tmp/main`. It listens on HOST and PORT, which default to 127.0.0.1:8080, and HOSTS lists the names that it answers to. Several instances can share a database. To upgrade, stop every instance of the old build first. It won't start again on a database that this one has migrated.

This merges two categories whose approvers differ, starting from an empty database:

    call() { curl -s -X "$2" "127.0.0.1:8080$3" -H "Authorization: Bearer $1" ${4:+--json "$4"}; }
    call $ADMIN_TOKEN POST /categories '{"name": "Luz"}'
    call $ADMIN_TOKEN POST /categories '{"name": "Gás"}'
    call $ADMIN_TOKEN POST /hotels '{"name": "Porto"}'
    call $ADMIN_TOKEN POST /accounts '{"name": "Inês", "role": "hotel_controller", "hotel_id": 1}'
    INES=$(call $ADMIN_TOKEN POST /accounts/2/token | cut -d'"' -f4)

    call $INES PUT /hotels/1/codes/6241 '{"name": "Eletricidade", "category_id": 1}'
    call $INES PUT /hotels/1/budget/2027-03/1 '{"amount": 1200.50}'
    call $INES PUT /hotels/1/budget/2027-03/2 '{"amount": 300.25}'
    call $INES PUT /hotels/1/approval-rules/1 '{"threshold": 500, "approver": "Ana"}'
    call $INES PUT /hotels/1/approval-rules/2 '{"threshold": 200, "approver": "Rui"}'

    call $ADMIN_TOKEN POST /merges '{"category_ids": [1, 2], "into": "Energia"}'
    call $ADMIN_TOKEN GET /changes/1/questions    # Porto has to choose an approver.
    call $INES PUT /hotels/1/changes/1/approver '{"approver": "Ana"}'
    call $ADMIN_TOKEN POST /changes/1/activate
    call $INES GET /hotels/1/budget/2027-03       # one line, of 1500.75
    call $INES GET /hotels/1/approval-rules       # Ana, from 200.00

## What's settled and what's asked
| | In a merge | In a split |
|-|-|-|
| An active local code | Moves to the new category | Goes to the one part that has its name, unless the old category had that name too. Otherwise it's asked |
| A supplier default | Moves to the new category | Follows the hotel's active codes, if those all go to one part, and no inactive code in the category has another part's name, unless the old category had that name too. Otherwise it's asked |
| An open month's budget | Its lines are added up | Follows the codes in the same way. Otherwise the hotel is asked for weights, unless it's zero, when each part gets a line of zero |
| The threshold | The lowest applies | Each part keeps it |
| The approver | Stays if there's only one. Otherwise it's asked | Each part keeps them |

In a split, a hotel's controller can also answer a code, a supplier or the budget that was settled for them. A draft follows the books, so hotels can go on editing until activation, and an edit may open or close a question. An answer is for a code or a supplier under the name that it had then. While it has another, the answer is ignored, and the case is settled or asked as above.

A month's own weights come first, then the general `shares`, and then the table. There's one budget question, whose `months` are the unsettled ones, ascending, and the budget has no `after` until there are none. Its `basis` is then `answered` if there are general `shares` or a month's own weights were used. Weights for a month with no line make no line, and count if it gets one.

## Copying a month
A month can start from any other of the same hotel's, earlier or later. It gets every line, including those of zero and merged ones that are more than can be entered. The two months aren't linked afterwards, and a draft treats the copied lines like typed ones. Weights stay with the month that they were given for.

A copy of a closed month follows the changes that were activated since, and the closed month stays as it is:
- A line whose `now_in` has one category goes there.
- A line of zero gives each category of its `now_in` a line of zero.
- Lines that meet are added up, even to more than can be entered.
- Any other line would need weights, so the whole copy gets 422 `category_not_live`. Copy a month that the split repaired, or type the lines.

## Closed months
Closing covers every month from 2000-01 through the one that's given, at every hotel, including those added later. Nothing reopens. Setting or deleting a closed month's line, copying into that month, or giving it weights, gets 409 `month_closed`.

A change repairs only the months that are open when it's activated, and its draft and its record have only those. So closing during a draft may end a question, and weights that were given for those months are ignored. A closed line stays in its old category, even once that's retired. Its `now_in` has the ids, ascending, of the live categories that this has become through activated changes. For a live category, that's its own id.

## The order of writes
Writes take effect one at a time, in the order that they came, at one instance of the server or several. Two that come within 0.1 s of each other may go in either order. A write has come once all of its body has, so a stalled upload holds nobody up. It takes a number from the database then, so one whose instance is frozen, or can't reach the database, has its place only from when that ends.

A write gets 503, saves nothing, and can be sent again, if:
- It has waited 30 s, or 5 minutes for an activation or a closing.
- Its instance already has 200 writes waiting or under way.
- Its turn came, and its instance left that unused for 3 s while a later write waited.

When an instance has died, its places are dropped after about 0.1 s. One that's frozen or cut off, with its connections still open, can hold the others up once, usually for no more than 9 s.

## Routes
Send a token as `Authorization: Bearer …`, and bodies as JSON. `H` stands for `/hotels/:hotel_id`. A write gets 400, and saves nothing, if it has any query parameter, a field that its route doesn't know, or a body other than `{}` where its route takes none. A read ignores parameters that it doesn't know.

| Who | Route | Body or reply |
|-|-|-|
| Any controller | `GET /categories`, `GET /changes` | `?status=` is `live` (the default), `proposed` or `retired` for categories, and `draft` or `active` for changes |
| | `GET /changes/:id` | Its `sources` and `targets` |
| | `GET /hotels` | Those that the caller may see |
| | `GET /closed-months` | `through`, which is left out until something is closed |
| A group controller | `POST /categories`, `POST /hotels` | `{name}` |
| | `GET`, `POST /accounts` | `{name, role, hotel_id}`. The role is `hotel_controller`, or `group_controller` with no hotel |
| | `POST`, `DELETE /accounts/:id/token` | Replaces or revokes its token. For account 1, `admin`, both get 409 `admin_token`: it signs in by ADMIN_TOKEN alone, so change that setting |
| | `POST /merges` | `{category_ids, into: name}` |
| | `POST /splits` | `{category_id, into: [names]}` |
| | `GET /changes/:id/questions` | `is_ready`, and each hotel that it's `waiting_for`, with its questions |
| | `POST /changes/:id/activate` | 409 `unanswered` while there are questions |
| | `DELETE /changes/:id` | Cancels a draft |
| | `PUT /closed-months` | `{through: month}`, from 2000-01 to 2099-12. 422 `month_not_ended` unless it has ended in UTC, and 409 `already_closed` if a later one is closed |
| The hotel's controller or the group's | `GET H/codes`, `PUT H/codes/:code` | `{name, category_id}`, and `is_active` if it's false |
| | `GET H/suppliers`, `PUT`, `DELETE H/suppliers/:supplier` | `{name, category_id}` |
| | `GET H/budget`, `GET H/budget/:month` | Each month's total, or one month's lines with their `now_in`. Both give `is_closed` |
| | `PUT H/budget/:month` | `{copy_of: month}`, whose lines replace all of this month's. 400 unless they're different months from 2000-01 to 2099-12, and 422 `nothing_to_copy` if the hotel has no line in `copy_of` |
| | `PUT`, `DELETE H/budget/:month/:category_id` | `{amount}`. `PUT` gets 400 unless the month is from 2000-01 to 2099-12 |
| | `GET H/approval-rules`, `PUT`, `DELETE H/approval-rules/:category_id` | `{threshold, approver}` |
| | `GET H/questions` | Each draft, and what it asks of this hotel |
| | `GET H/changes/:id` | The hotel's `questions` and `repairs`, each with the `basis` that settled it. After activation, it's the record of what was done |
| The hotel's controller | `PUT H/changes/:id/codes/:code`, `PUT H/changes/:id/suppliers/:supplier` | `{category_id}` |
| | `PUT H/changes/:id/budget` | `{shares, months: [{month, shares}]}`, with either field or both, which replaces the whole of the last answer. Each `shares` is `[{category_id, weight}]`, and leaves out a part that gets nothing. `months` has 1 to 120 different open months, from 2000 to 2099 |
| | `PUT H/changes/:id/approver` | `{approver}`, who is one of the old ones |

A list has `items`, up to 500 of them, and a `next` to pass as `?after=`. An error has an `error` to read, and often a `code`. Amounts and thresholds are euros, in whole cents, from 0 to 1,000,000,000. One that's written with more than two digits after the point gets 400, even `12.500` or `"12.500"`. A weight is a whole number from 1 to 100,000,000,000. A change merges or makes 2 to 100 categories. A name has up to 200 characters, and a code or a supplier's number up to 60, with any slash written as `%2F`.

Revoking a group controller's token leaves the tokens that they issued working, so replace those too if that person has to be shut out.

Names are kept as typed, and one with nothing visible, or with a space at either end, gets 400. Comparing them ignores case, invisible characters (Unicode's default ignorable ones) and spaces at either end, and counts any run of spaces, of any kind, as one. Accents count. Look-alike letters from other alphabets stay different, so "Água" with a Cyrillic "а" is another name. So are names with different kinds of apostrophe, hyphen or other symbol, such as "d'Ouro" and "d’Ouro". Codes, suppliers' numbers and approvers are compared exactly.

## How sure it is
**Proved,** of the calculation in src/core that works out one hotel's draft from the books and answers that it's given:
- Each code and supplier default comes out once, in one of the change's new categories.
- Each month's budget total stays the same to the cent, and all of it is in the new categories. A month that had no line gets none.
- If any old category had an approval rule, every new one gets a rule, with the lowest of the old thresholds and one of the old approvers. No answer can change that.
- If the old approvers differ, the hotel has to choose one of them, and that person gets the new rule. Otherwise no approver is asked for, and a merge asks nothing at all.
- A split puts a code or a supplier in the part that the hotel chose, as long as its name is the same as when it was chosen. Otherwise it settles the clear cases in the table above, and asks about all the others.
- A split shares a month out by that month's weights, or else by the general ones. A part with no weight gets nothing. Each other part is within a cent of its share, as long as no part is listed twice.
- A month with no weights follows the hotel's codes, if those settle it as the table says. If they don't, the budget question lists exactly the months that have no weights and aren't zero.
- The draft asks about each unsettled case, and nothing else. It has books to save exactly when no question is left, and those match its repairs.
- The draft keeps the old budget lines and rules, and each code's and supplier's old category, unchanged.

**Proved,** of the calculation that takes a month's lines and each one's `now_in`, and works out their copy: it's refused exactly when a line that isn't zero has other than one category there. Otherwise the total is the same to the cent, just the categories in a `now_in` get a line, and each has the sum of the lines that reach it.

**Proved,** of an activation that succeeds: for each hotel that it listed, it worked out that hotel's draft of this change, found no question left, and passed the repaired books to the code that saves them.

**Proved,** of every route: apart from the queue of writes itself, it writes nothing until it has taken a lock, and has run the code that checks its turn and the code that checks its caller's token again, all in the same transaction.

The proofs don't cover what the SQL reads or writes, what a route puts in its reply, or which two names count as the same. So they say that a draft is worked out correctly. That it's loaded, shown and saved correctly rests on the checks and tests below.

**Checked at run time:**
- The database's keys give each local code one category, and refuse an active code, an open month's budget line, a supplier default or a rule whose category isn't live. They also allow a part only one general weight, and one for each month.
- Closed lines are in a table of their own, which only closing may add to. The database refuses to change or delete one, to give a closed month a line in the open table, or to reopen a month.
- Each activation adds up every hotel's open months before and after, in the change's categories, and is rolled back if any differs.
- It reads the stored thresholds before and after too, and is rolled back unless each new category has the lowest of the old ones, or has no rule where there was none.

**Only tested:**
- Listing the hotels, reading a hotel's rows for that calculation, and saving its result. Besides examples, random edits, copies, answers, closings and changes are compared with a plain version of the service, in src/model.tests.
- That the routes show a draft's questions and repairs, and `is_ready`, as they were worked out. That an activation keeps each hotel's record, retires the old categories and makes the new ones live.
- That a budget answer is refused if it lists a part twice, or a category that isn't a part.
- That a stored answer stays with its own hotel, draft and subject, and has the name that its subject had when it was given.
- Which names count as the same, and that no new category, hotel or account gets one that's in use, even beside rows that an older build wrote.
- That closing takes exactly its months' lines out of every change and edit, and loses none, through faults and races with edits and activations. Also `is_closed` and `now_in`.
- That a copy reads the right lines, saves what was worked out from them, changes no other month or hotel, and is all or nothing through faults and races. Also which copies are refused, and that those change nothing.
- That each part gets a line in a month of zero that nothing else settles, and the order of a question's `months`.
- Which part gets an odd cent, and the `basis` and the `threshold` that a draft shows beside its repairs.
- That the activation of a merge or a split is all or nothing and happens once, through crashes, lost replies and races, and that no edit or new weights sent meanwhile are lost. The tests try a sample of the possible faults.
- Who may see and do what, on every route, and that no reply to one hotel depends on another's books or answers.
- That writes are saved in the order that they came, with up to fifty waiting at each of two instances, or 199 at one, and that a long activation finishes while others keep writing. Also the limits on waiting, and what a stalled upload, slow reads and a dead or frozen copy do to the rest.
- That a write with a query or an unknown body is refused, on every route, and so is an amount or a threshold with more than two digits after the point.
- That a budget line is set only for 2000 to 2099, and that an older one outside those years is still repaired.
- That no token works once it has been revoked or replaced, and that a write is refused if that happens while it's under way.
- Size: a 100-way split at 40 hotels, with three years of budgets, and the merge back, while a hotel goes on editing. The split takes about 5 s to activate. At one hotel that has all 1,200 months, such a split takes about 3 s, and the hotel can read its record, and that of the merge back. Another such split goes by the largest budget answer, with 100 parts in each of 120 months, and 25 years of it are then closed. A month of 5,000 lines is copied in about 0.1 s.
