# Reviews

## 2027-01-07, at 12d6a9f
No bug found.

### What I tried
All of it was on the running server and Postgres. I didn't try upgrading an older build's database, or restarting Postgres.
- README.md's example, odd amounts, months, names, codes and page cursors, and copies by a stranger and by another hotel.
- 30,000 random edits, copies, answers, closings and changes at two hotels, with up to two drafts at once and 345 activations. The books, questions, refusals, odd cents and `now_in` all agreed with a model of my own.
- 22,000 copies racing 1,400 activations on two servers, one of which was killed 24 times. Each of 28,000 reads had the right total. A server that was killed or frozen during a long activation left a draft that could be activated again.
- A 100-way split at 20 hotels that had all 1,200 months (58 s), closing 27 years of it (11 s), and the merge back (13 s). No total changed. A write during the split got 503 and saved nothing, as NOTES.md says.
- 30,000 codes and as many suppliers in one category, a closed month with 5,000 retired categories, and an activation while 12 callers kept reading the largest drafts.

### For the owner to decide
None of these breaks a rule in README.md or NOTES.md, but each could hurt a user.
1. **A line of zero can stop a closed month from ever being copied.** Porto has 80.00 in Limpeza and 0.00 in Gás for 2026-03. The group closes that month, and merges Luz and Gás. Copying 2026-03 to 2027-03 then gets 422 `category_not_live`, and a closed line can't be deleted. So after a change, hotels are back to retyping last year's budget, which the ticket set out to end. Should a copy follow merges, or skip such lines of zero? See the open question in NOTES.md.
2. **Revoking a group controller doesn't end the tokens that they issued.** X added a group controller Y, and issued tokens for Y and for Porto's controller. After X's own was revoked, one of those answered for Porto, and the other closed a month, which can't be undone. No route shows who issued a token or gave an answer, so the only sure way to shut X out is to replace every token. Is that enough?
3. **A split can give a past month to the wrong part without asking.** Porto has 1,000.00 in Energia for 2026-06, which is still open. Its code "Luz" is active, its code "Gás" is now inactive, and it has a supplier named "Gás". Splitting Energia into Luz and Gás asked nothing, and put all of the money and the supplier in Luz. Should an inactive code make it ask?
4. **Activation can save something that the group controller never saw.** A merge of rules from 500.00 and 200.00 showed a threshold of 200.00. Porto then deleted the stricter rule, and the activation saved 500.00, with no warning, and no trace of 200.00 in the record. Should it be refused if the draft has changed since it was read?

## 2027-01-07, at 3b0de21
One bug found.

### Bug: once more than about a dozen writes are waiting, a later one can go before an earlier one
**Input.** Use the default settings. 40 hotels each have 1,000.00 in one category for 36 months, and have given equal weights for a 100-way split of it. The group activates that, which takes about 2 s. Meanwhile, 14 hotels each set a budget line in another category, 20 ms apart, at the same copy of the server. Then, while it's still running, one of these pairs is sent, half a second apart and each on its own connection:
- A. Porto sets its rule for Luz to a threshold of 5,000.00, and corrects that to 500.00 without waiting for the reply.
- B. The group activates a second split, whose `is_ready` is true. Porto then adds a code "Vidros" to that split's category, which has no part of that name.

**Right answer.** NOTES.md's rule 9 says, "Writes take turns, in the order that they came, so other writes can't hold off an activation." So A leaves 500.00. In B, the activation gets 200, and the code gets 422 `category_not_live`.

**What it did.** In A, both got 204, and **the threshold was 5,000.00**, so the correction was lost without warning. In B, the code got 204, and **the activation got 409 `unanswered`**.

| The second of the pair goes to | Writes waiting before the pair | A went wrong | B went wrong |
|-|-|-|-|
| Another copy of the server | 14 | 5 times in 5 | 5 in 5 |
| The same copy | 14 | 1 in 10 | 3 in 10 |
| The same copy | 13 | 6 in 10 | Not tried |
| Another copy | 8 | 0 in 5 | 0 in 5 |
| The same copy | 8 | 0 in 5 | Not tried |

### What else I tried
All of it was on the built server and Postgres, and none of it went wrong. I didn't try a power cut, a full disk, a pooler or a failover.
- Upgrading databases that four older builds had written (a46e699, ccca9b0, db567b9 and afca5d5), with records and answered drafts. The first two also had look-alike names, an admin's token and months from 0000-01 to 9999-12. I killed the upgrade partway, and then started three copies at once. The books, drafts and records read the same, and the drafts could be activated. They also read the same after `pg_dump` and `pg_restore`.
- Restarting Postgres 6 times, and cutting all of its connections 48 times, while two servers took copies, closings and 324 activations. No read had a wrong total, and none of 7,038 saved suppliers was lost.
- Codes and suppliers' numbers with slashes, quotes, braces, `%` and emoji, through a split. Paging 1,281 odd codes in Portuguese sort order. Misspelled and repeated fields, and a write beside a stalled upload.
- 520 drafts of 100 parts at once (0.3 s for a page of a hotel's questions), a 100-way merge and split at 500 hotels (4 s and 8 s), and `now_in` through 2,000 changes (0.7 s).

### For the owner to decide
None of these breaks a rule in README.md or NOTES.md, but each could hurt a user.
1. **An amount with a dot between its thousands is saved as a thousandth of what was meant.** `{"amount": 12.500}` gets 204 and saves 12.50, although `1.205` gets 400. That's right as JSON, but a Portuguese controller may write 12,500 that way, and it can't be mended once the month is closed. Should three digits after the point always be refused?
2. **Names that differ only in the kind of apostrophe or hyphen can both be live.** "d'Ouro" and "d’Ouro" both get 201, and so does "F-B" with a plain hyphen and with a no-break one (U+2011). A name that's only a blank Braille cell (U+2800) gets 201 too. README.md warns only of letters from other alphabets. Should such punctuation count as the same, and that cell as a space?
3. **Activation ignores a query that it doesn't know.** `POST /changes/2/activate?dry_run=true` got 200 and activated the change, which can't be undone. An unknown field in a code or a budget answer gets 400. Should this too?
