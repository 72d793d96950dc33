# Reviews

## 2027-01-07, at 12d6a9f
No bug found.

### What I tried
All of it was on the running server and Postgres. I didn't try upgrading an older build's database, or restarting Postgres.
- README.md's example, odd amounts, months, names, codes and page cursors, and copies by a stranger and by another hotel.
- 30,000 random edits, copies, answers, closings and changes at two hotels, with up to two drafts at once and 345 activations. The books, questions, refusals, odd cents and `now_in` all agreed with a model of my own.
- 22,000 copies racing 1,400 activations on two servers, one of which was killed 24 times. Each of 28,000 reads had the right total. A server that was killed or frozen during a long activation left a draft that could be activated again.
- A 100-way split at 20 hotels that had all 1,200 months (58 s), closing 27 years of it (11 s), and the merge back (13 s). No total changed. A write during the split got 503 and saved nothing, as NOTES.md says.
- 30,000 codes and as many suppliers in one category, a closed month with 5,000 retired categories, and an activation while 12 callers kept reading the largest drafts.

### For the owner to decide
None of these breaks a rule in README.md or NOTES.md, but each could hurt a user.
1. **A line of zero can stop a closed month from ever being copied.** Porto has 80.00 in Limpeza and 0.00 in Gás for 2026-03. The group closes that month, and merges Luz and Gás. Copying 2026-03 to 2027-03 then gets 422 `category_not_live`, and a closed line can't be deleted. So after a change, hotels are back to retyping last year's budget, which the ticket set out to end. Should a copy follow merges, or skip such lines of zero? See the open question in NOTES.md.
2. **Revoking a group controller doesn't end the tokens that they issued.** X added a group controller Y, and issued tokens for Y and for Porto's controller. After X's own was revoked, one of those answered for Porto, and the other closed a month, which can't be undone. No route shows who issued a token or gave an answer, so the only sure way to shut X out is to replace every token. Is that enough?
3. **A split can give a past month to the wrong part without asking.** Porto has 1,000.00 in Energia for 2026-06, which is still open. Its code "Luz" is active, its code "Gás" is now inactive, and it has a supplier named "Gás". Splitting Energia into Luz and Gás asked nothing, and put all of the money and the supplier in Luz. Should an inactive code make it ask?
4. **Activation can save something that the group controller never saw.** A merge of rules from 500.00 and 200.00 showed a threshold of 200.00. Porto then deleted the stricter rule, and the activation saved 500.00, with no warning, and no trace of 200.00 in the record. Should it be refused if the draft has changed since it was read?
