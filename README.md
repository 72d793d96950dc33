# Hotel Expense Code Cleanup

This is an HTTP service, on Postgres, for the controllers of a hotel group whose hotels share one list of expense categories. When the group merges or splits a category, the service drafts the repairs to each hotel's local codes, budget lines, supplier defaults and approval rules. It settles the clear cases, and asks that hotel's controller about the others. The group controller sees what's unanswered, and then activates the change everywhere at once.

It makes three promises:
1. Every active local code maps to exactly one live group category.
2. A change leaves each hotel's monthly budget total the same, to the cent.
3. Where merged categories had different approval thresholds, the stricter one applies until a controller changes it.

[The last section](#what-is-proved-and-what-is-only-tested) says how each is checked. SPEC.md is the owner's brief, NOTES.md has the rules that must always hold and the finer points, and AGENTS.md is for programmers.

## Trying it
You need `stet`, Postgres 14 or later, curl 7.82 or later and openssl. Paste this into bash, in the project's folder, with DATABASE_URL unset. It starts the service on a new development database, merges two categories whose approvers differ, and stops the service.

    stet build
    export ADMIN_TOKEN=$(openssl rand -hex 16)   # the first group controller's token
    DATA=$(mktemp -d) kit/bin/with-database tmp/main > server.log 2>&1 &
    curl -s -o /dev/null --retry 60 --retry-delay 1 --retry-connrefused 127.0.0.1:8080/healthz

    call() { curl -s -w ' %{http_code}\n' -X "$2" "127.0.0.1:8080$3" -H "Authorization: Bearer $1" ${4:+--json "$4"}; }
    call $ADMIN_TOKEN POST /categories '{"name": "Luz"}'
    call $ADMIN_TOKEN POST /categories '{"name": "Gás"}'
    call $ADMIN_TOKEN POST /hotels '{"name": "Porto"}'
    call $ADMIN_TOKEN POST /accounts '{"name": "Inês", "role": "hotel_controller", "hotel_id": 1}'
    INES=$(call $ADMIN_TOKEN POST /accounts/2/token | cut -d'"' -f4)

    call $INES PUT /hotels/1/codes/6241 '{"name": "Eletricidade", "category_id": 1}'
    call $INES PUT /hotels/1/budget/2027-03/1 '{"amount": 1200.50}'
    call $INES PUT /hotels/1/budget/2027-03/2 '{"amount": 300.25}'
    call $INES PUT /hotels/1/approval-rules/1 '{"threshold": 500, "approver": "Ana"}'
    call $INES PUT /hotels/1/approval-rules/2 '{"threshold": 200, "approver": "Rui"}'

    call $ADMIN_TOKEN POST /merges '{"category_ids": [1, 2], "into": "Energia"}'
    call $ADMIN_TOKEN GET /changes/1/questions    # Porto has to choose an approver.
    call $INES PUT /hotels/1/changes/1/approver '{"approver": "Ana"}'
    call $ADMIN_TOKEN POST /changes/1/activate
    call $INES GET /hotels/1/budget/2027-03
    call $INES GET /hotels/1/approval-rules
    kill $!

Each call prints its reply and its status on a line. The last two show that Porto has one budget line with the same total, and that Ana approves from the lower threshold:

    {"total":1500.75,"is_closed":false,"lines":[{"month":"2027-03","category_id":3,"amount":1500.75,"now_in":[3]}]} 200
    {"items":[{"category_id":3,"threshold":200.00,"approver":"Ana"}]} 200

## Merging and splitting
A change is a merge or a split. It replaces its `sources`, which are live categories, with its `targets`, which are new ones. A split's targets are called its parts. Until it's activated, the change is a draft and its targets are only proposed. Activation makes them live, and retires the sources.

### What's settled and what's asked
| | In a merge | In a split |
|-|-|-|
| An active local code | It moves to the new category. | It goes to the one part that has its name, unless the old category had that name too. Otherwise the hotel is asked. |
| A supplier default | It moves to the new category. | It follows the hotel's active codes, if there are some and they all go to one part. Otherwise the hotel is asked. It's also asked if an inactive code in the category has another part's name, unless the old category had that name too. |
| An open month's budget | Its lines are added up. | It follows the codes in the same way. Otherwise the hotel is asked how to divide it, unless it's zero, when each part gets a line of zero. |
| The threshold | The lowest applies. | Each part keeps it. |
| The approver | They stay if there's only one. Otherwise the hotel is asked. | Each part keeps them. |

In a split, a hotel's controller can also answer for a code, a supplier or the budget that was settled for them. A draft follows the books, so hotels can go on editing until activation, and an edit may open or close a question. An answer is for a code or a supplier under the name that it had then. While it has another name, the answer is ignored, and the table applies.

### Dividing a budget
A hotel divides its budget by giving `shares`, which is a list of parts, each with a `weight`. Weights of 1 and 3 give one part a quarter and the other three quarters, and a part that's left out gets nothing. The hotel can give general shares, or give some months shares of their own, or do both:

    {"shares": [{"category_id": 4, "weight": 1}, {"category_id": 5, "weight": 3}],
     "months": [{"month": "2027-08", "shares": [{"category_id": 5, "weight": 1}]}]}

A month goes by its own shares, or else by the general ones, or else by the table above. Shares for a month that has no line make no line, but they count if it gets one. A draft has at most one budget question, which lists the `months` that are still unsettled, in ascending order.

### Reading a draft
A hotel's draft has its `questions` and its `repairs`. The repairs show the category that each code and supplier goes `from` and `to`, and the budget lines and approval rules `before` and `after`. Each also has a `basis`, which says how it was settled:

| `basis` | Meaning |
|-|-|
| `unanswered` | The hotel still has to answer, so `to` or `after` is left out. |
| `answered` | The hotel's answer settled it. For a split's budget, the hotel gave general shares, or a month's own were used. |
| `merged` | A merge has only one place to put it. |
| `same_name` | The code has a part's name. |
| `follows_codes` | The supplier or the budget goes where the hotel's codes go. |
| `same_approver` | The old rules all name the same person. |
| `nothing_to_decide` | There was no rule, or no money to divide. |

## Closing months
The group controller can close the months that have ended. Closing covers every month from 2000-01 through the one that's given, at every hotel, including those added later. Nothing reopens. Setting or deleting a closed month's line, copying into that month, or giving it shares, gets 409 `month_closed`.

A change repairs only the months that are open when it's activated, and its draft and its record have only those. So closing during a draft may end a question, and shares that were given for those months are ignored.

A closed line stays in its old category, even once that's retired. So each line has a `now_in`, which lists the ids of the live categories that its own has become through activated changes, in ascending order. For a live category, that's its own id.

## Copying a month
A hotel can start a month's budget from any other of its months, earlier or later. The copy gets every line, including those of zero and merged ones that are more than can be entered. The two months aren't linked afterwards, and a draft treats the copied lines like typed ones. A month's own shares stay with the month that they were given for.

A copy of a closed month follows the changes that were activated since, and the closed month stays as it is:
- A line whose `now_in` has one category goes there.
- A line of zero gives each category of its `now_in` a line of zero.
- Lines that meet are added up, even to more than can be entered.
- Any other line would need shares, so the whole copy gets 422 `category_not_live`. Copy a month that the split repaired, or type the lines.

## Routes
Send a token as `Authorization: Bearer …`, and bodies as JSON. `H` stands for `/hotels/:hotel_id`.

| Who | Route | Body | What it does |
|-|-|-|-|
| Any controller | `GET /categories` | | Lists those whose `?status=` is `live` (the default), `proposed` or `retired`. |
| | `GET /changes` | | Lists them all, or those whose `?status=` is `draft` or `active`. |
| | `GET /changes/:id` | | Shows its `sources` and `targets`. |
| | `GET /hotels` | | Lists those that the caller may see. |
| | `GET /closed-months` | | Shows `through`, which is left out until something is closed. |
| A group controller | `POST /categories`, `POST /hotels` | `{name}` | Adds one. |
| | `GET`, `POST /accounts` | `{name, role, hotel_id}` | Lists them, or adds one. The role is `hotel_controller`, or `group_controller` with no hotel. |
| | `POST`, `DELETE /accounts/:id/token` | | Replaces or revokes its token. |
| | `POST /merges` | `{category_ids, into: name}` | Proposes a merge. |
| | `POST /splits` | `{category_id, into: [names]}` | Proposes a split. |
| | `GET /changes/:id/questions` | | Shows whether it `is_ready`, and each hotel that it's `waiting_for`, with its questions. |
| | `POST /changes/:id/activate` | | Activates it, or gets 409 `unanswered` while there are questions. |
| | `DELETE /changes/:id` | | Cancels a draft. |
| | `PUT /closed-months` | `{through: month}` | Closes months. It gets 422 `month_not_ended` unless that one has ended in UTC, and 409 `already_closed` if a later one is closed. |
| The hotel's controller or the group's | `GET H/codes`, `PUT H/codes/:code` | `{name, category_id, is_active}` | Lists the codes, or sets one. It's active unless you say otherwise. |
| | `GET H/suppliers`, `PUT`, `DELETE H/suppliers/:supplier` | `{name, category_id}` | Lists the supplier defaults, or sets or deletes one. |
| | `GET H/budget`, `GET H/budget/:month` | | Shows each month's total, or one month's lines. Both give `is_closed`. |
| | `PUT`, `DELETE H/budget/:month/:category_id` | `{amount}` | Sets or deletes a line. |
| | `PUT H/budget/:month` | `{copy_of: month}` | Replaces all of its lines by a copy. It gets 400 if the months are the same, and 422 `nothing_to_copy` if the hotel has no line in `copy_of`. |
| | `GET H/approval-rules`, `PUT`, `DELETE H/approval-rules/:category_id` | `{threshold, approver}` | Lists the rules, or sets or deletes one. |
| | `GET H/questions` | | Lists each draft, and what it asks of this hotel. |
| | `GET H/changes/:id` | | Shows the hotel's draft. After activation, that's the record of what was done. |
| The hotel's controller | `PUT H/changes/:id/codes/:code`, `PUT H/changes/:id/suppliers/:supplier` | `{category_id}` | Chooses its part. |
| | `PUT H/changes/:id/budget` | `{shares, months}` | Replaces the whole of the last budget answer. It needs either field or both, and `months` has 1 to 120 different open months. |
| | `PUT H/changes/:id/approver` | `{approver}` | Chooses one of the old approvers. |

A list has up to 500 `items`, and a `next` to pass as `?after=`. An error has an `error` to read, and often a `code`.

### What a request may contain
- A write gets 400, and saves nothing, if it has any query parameter, a field that its route doesn't know, or a body other than `{}` where its route takes none. A read ignores parameters that it doesn't know.
- Amounts and thresholds are euros, in whole cents, from 0 to 1,000,000,000. One that's written with more than two digits after the point gets 400, even `12.500` or `"12.500"`.
- A month that's set, copied, given shares or closed has to be from 2000-01 to 2099-12, or the request gets 400.
- A weight is a whole number from 1 to 100,000,000,000.
- A change merges or makes 2 to 100 categories.
- A name has up to 200 characters. One with nothing visible, or with a space at either end, gets 400.
- A code or a supplier's number has up to 60 characters. Write any slash in it as `%2F`.

### Which names are the same
Names are kept as typed. Comparing them ignores case, invisible characters (Unicode's default ignorable ones) and spaces at either end, and counts any run of spaces, of any kind, as one. Accents count. Look-alike letters from other alphabets stay different, so "Água" with a Cyrillic "а" is another name. So are names with different kinds of apostrophe, hyphen or other symbol, such as "d'Ouro" and "d’Ouro". Codes, suppliers' numbers and approvers are compared exactly.

### Tokens
Account 1, `admin`, signs in by ADMIN_TOKEN alone. Replacing or revoking its token gets 409 `admin_token`, so change that setting instead. Revoking a group controller's token leaves the tokens that they issued working, so replace those too if that person has to be shut out.

## Running it for real
Set DATABASE_URL and an ADMIN_TOKEN of at least 16 bytes, and run `tmp/main`, which creates its own tables. It listens on HOST and PORT, which default to 127.0.0.1:8080, and HOSTS lists the names that it answers to.

Several instances of the server can share a database. To upgrade, stop every instance of the old build first, since it may not start again on a database that a newer one has migrated.

### The order of writes
Writes take effect one at a time, in the order that they came, at one instance or several. Two that come within 0.1 s of each other may go in either order. Reads don't wait for them.

A write has come once all of its body has, so a stalled upload holds nobody up. It then takes its place in a queue in the database. If its instance is frozen just then, or can't reach the database, it has a place only from when that ends.

A write gets 503, saves nothing, and can be sent again, if:
- It has waited 30 s, or 5 minutes for an activation or a closing.
- Its instance already has 200 writes waiting or under way.
- Its turn came, and its instance left that unused for 3 s while a later write waited.

When an instance has died, its places are dropped after about 0.1 s. One that's frozen or cut off, with its connections still open, can hold the others up once, usually for no more than 9 s.

### How long large jobs take
A 100-way split takes about 5 s to activate at 40 hotels with three years of budgets, or about 3 s for each hotel that has all 1,200 months open. A change has no limit across hotels, so about ten such hotels make other writes get 503. A closing takes about 1 s for each 100,000 lines, and a month of 5,000 lines is copied in about 0.1 s.

## What is proved and what is only tested
The proofs say that a hotel's draft is worked out correctly, by the calculation in src/core, from the books and answers that it's given. They don't cover what the SQL reads or writes, what a route puts in its reply, or which two names count as the same.

So listing the hotels, loading their books, showing a draft and saving it are only tested. Besides examples, the tests compare random edits, copies, answers, closings and changes with a plain version of the service, in src/model.tests. Those that inject faults try a sample of the possible ones.

### Promise 1: every active code has one live category
- **It's proved** that each code and supplier default comes out of a finished draft once, in one of the change's new categories.
- **It's checked at run time,** by the database's keys, that each local code has one category, and that an active code, an open month's budget line, a supplier default or a rule has a live one.
- **It's only tested** that an activation saves each code and supplier where the draft put it, retires the old categories and makes the new ones live.

### Promise 2: each month's total stays the same
- **It's proved** that a draft keeps each month's total to the cent, with all of it in the new categories, and that a month that had no line gets none.
- **It's checked at run time** too. Each activation adds up every hotel's open months before and after, in the change's categories, and is rolled back if any differs.
- **It's only tested** that each part's stored amount is the one in the draft, and which part gets an odd cent.

### Promise 3: the stricter threshold applies
- **It's proved** that if any old category had an approval rule, a draft gives every new one a rule, with the lowest of the old thresholds and one of the old approvers. No answer can change that.
- **It's checked at run time** too. Each activation reads the stored thresholds before and after, and is rolled back unless each new category has the lowest of the old ones, or has no rule where there was none.
- **It's only tested** that the approver is saved, that a draft shows the right `threshold` beside its rules, and that a controller can change it afterwards.

### Questions and answers
It's proved that:
- If the old approvers differ, the hotel has to choose one of them, and that person gets the new rule. Otherwise no approver is asked for, and a merge asks nothing at all.
- A split puts a code or a supplier in the part that the hotel chose, as long as its name is the same as when it was chosen. Otherwise it settles the clear cases in the table above, and asks about all the others.
- A split divides a month by its own shares, or else by the general ones. A part that's left out gets nothing. Each other part is within a cent of its exact proportion, as long as no part is listed twice.
- A month with no shares follows the hotel's codes, if those settle it as the table says. If they don't, the budget question lists exactly the months that have no shares and aren't zero.
- The draft asks about each unsettled case, and nothing else. It has books to save exactly when no question is left, and those match its repairs.
- The draft keeps the old budget lines and rules, and each code's and supplier's old category, unchanged.

The database's keys allow a part only one general share, and one for each month.

It's only tested that:
- The routes show a draft's questions and repairs, and `is_ready`, as they were worked out.
- Each `basis` is right, a question's `months` are in order, and each part gets a line in a month of zero that nothing else settles.
- A budget answer is refused if it lists a part twice, or a category that isn't a part.
- A stored answer stays with its own hotel, draft and subject, and has the name that its subject had when it was given.

### Activation
It's proved of an activation that succeeds that, for each hotel that it listed, it worked out that hotel's draft of this change, found no question left, and passed the repaired books to the code that saves them.

It's only tested that:
- An activation is all or nothing and happens once, through crashes, lost replies and races.
- No edit or new shares that are sent meanwhile are lost.
- Each hotel's record is kept.

### Closing and copying months
It's proved of the calculation that works out a copy, from a month's lines and each one's `now_in`, that it refuses exactly when a line that isn't zero has other than one category there. Otherwise the total is the same to the cent, just the categories in a `now_in` get a line, and each has the sum of the lines that reach it.

Closed lines are in a table of their own, which only closing may add to. The database refuses to change or delete one, to give a closed month a line in the open table, or to reopen a month.

It's only tested that:
- Closing takes exactly its months' lines out of every change and edit, and loses none, through faults and races with edits and activations.
- `is_closed` and `now_in` are right.
- A copy reads the right lines, saves what was worked out from them, changes no other month or hotel, and is all or nothing through faults and races. The right copies are refused, and those change nothing.
- A budget line is set only for 2000 to 2099, and an older one outside those years is still repaired.

### Callers and their writes
It's proved of every route that, apart from the queue itself, it writes nothing until it has taken a lock, and has run the code that checks its turn and the code that checks its caller's token again, all in the same transaction.

It's only tested that:
- Each route lets in just those who may use it, and no reply to one hotel depends on another's books or answers.
- No token works once it has been revoked or replaced, and a write is refused if that happens while it's under way.
- Writes are saved in the order that they came, with up to fifty waiting at each of two instances, or 199 at one, and a long activation finishes while others keep writing.
- The limits on waiting hold, and a stalled upload, slow reads and a dead or frozen instance affect other writes only as described above.
- A write with a query or an unknown body is refused, on every route, and so is an amount or a threshold with more than two digits after the point.
- The right names count as the same, and no new category, hotel or account gets one that's in use, even beside rows that an older build wrote.

### Large inputs
The scripts in test/ run these through the built server:
- A category is split 100 ways at 40 hotels with three years of budgets, and merged back, while a hotel goes on editing.
- One hotel with all 1,200 months goes through such a split and merge, and reads both records.
- Another such split goes by the largest budget answer, with 100 parts in each of 120 months, and 25 years of it are then closed.
- A month of 5,000 lines is copied.
