# Reviews
The owner has since answered the ten questions below. 1, 4, 6 and 7 were fixed, README.md now explains 8, and the rest stay as they are.

## 2027-01-06, at 24be682, after moves were added
**No bug found.**

### For the owner to decide
Each of these was seen on the built server, and is either documented or left open by the tickets. The most serious is first.

1. **Should an approval name the tank?** A supervisor can approve a loss from a tank that they never looked at.
   - `alum-1` opens with 1000 litres and `alum-2` with 800, each with a tolerance of 5. Ann records a loss of 300 from `alum-1`, and dips of 1000 and 500. Before Sam's approval, `{"litres":300}`, arrives, she moves the loss to `alum-2`.
   - He gets 200, the handover is accepted, and the account has 300 lost from `alum-2`, with nothing unexplained. Only the entry in the reply tells him. He can't say which tank he means, since adding `"tank":"alum-1"` gets 400.
   - Likewise, if he approves first and she then moves it, a resend of his request with no idempotency key approves it for the new tank.
   - Had she changed the volume, he'd have got `loss_changed`. This is the harm that the first open question in NOTES.md sets out to prevent. If the answer there is that an approval is for one tank, this needs a fix.
2. **May a dip be moved to a tank that was set up after it was taken?** Ann dips a tank twice, at 1000. Sam then sets up `hypo`, another chemical, with 1000, and Ann moves the second dip there. Both are `balanced` and the shift is accepted, though `hypo`'s closing dip is older than the tank's record. The ticket allows it, and the move shows in the entries, but not in the shift's figures.
3. **Should the server start from a journal that was cut short?** After 21 entries and a handover, I killed the server and cut `state.1` at the end of an earlier write. It started with no warning, with shift 1 open again and 20 entries. A cut within a write is logged, or refused. After a clean stop it refused every cut that I tried, which is safer than README.md says.
4. **Should an account refuse a parameter that it doesn't know?** `GET /account?from=2030-01-01T00:00:00Z`, or a misspelt `since`, gets 200 with the whole journal's totals. An empty `since` is refused to prevent just that, and so is an unknown field in a body.
5. **Should the only supervisor be warned before moving a loss?** Sam moves Ann's loss, and then gets `own_loss`, so nobody can approve it. Someone has to void it, record it again and dip again, which is the work that moves were meant to save. This is part of the first open question in NOTES.md.
6. **Should a full shift's extra dip take more than ten corrections?** The eleventh gets "Void this entry, and make a new one", but voiding it and dipping again both get `shift_full`. The eleventh move gives the same advice. It takes a shift of 10,000 entries, so it's unlikely.

### What I tried
All of it was on the built server, and gave the right answers, apart from the above.
- 20,000 random steps by five people, with restarts, against a separate model of the refusals, figures, moves, accepted shifts and account. They included dips at the tolerance and a millilitre past it.
- Strangers on every route, and the wrong role. Odd JSON, volumes, paths, cursors and times. Blank, zero-width and 500-byte reasons and notes.
- Eight copies of a move at once, with and without a key, and moves that race approvals. Retries after a restart, after 20,000 other keys, and of an acceptance with 200 tanks.
- Five kills while 16 callers recorded and moved entries. None of the 2,280 confirmed moves was lost.
- A journal file that was damaged, removed or replaced while in use, a folder reached through a link, a second server on one folder, and both old journals in test/.
- Moves in a full shift. The largest shift, as in slow/largest_shift.py but with 64-byte names and a restart, was accepted in 0.22 s. With 16 readers at once, the server peaked at 1.6 GB.

I didn't try a full disk, a clock that's set back, or ten years of shifts.

## 2027-01-06, at 82ed94a, where the review above didn't look
**No bug found.** The six questions above still stand.

### For the owner to decide
The first three need a wrong clock, and were seen in scenes that run the server on a simulated one. The last was seen on the built server.

7. **Should an account warn that it covers shifts from outside its period?** One wrong time can turn a past month into a year.
   - Shift 1 is accepted in March 2027, and that month's account has 1 litre dosed. Twelve more shifts follow, up to March 2028. The clock is then a year slow while shift 14 is accepted, and is put right.
   - March 2027's account now covers shifts 1 to 14, with 14 litres dosed. It stays so, since an accepted shift never changes, and only the shift numbers and the count hint at it.
   - That's the rule in NOTES.md, which the owner chose. But "a shift between them can then be in two months' accounts" may not suggest a year of them.
8. **May a shift fall between two months' accounts?** Shift 2 is accepted on 31 March and shift 4 on 1 April, and the clock is a year fast for shift 3. March has shifts 1 and 2, and closes at 98 litres. April has shift 4, and opens at 97. They have 3 litres dosed between them, but one account of both months has 4. Each follows the rule, but NOTES.md warns only of a shift that's counted twice.
9. **Should README.md say that a retry's day goes by the server's clock?** Ann records a dose with a key while the clock is two days slow. It's put right, she retries at once, and the dose is recorded again, as entry 2. That's how the store expires keys, and the clock has to jump a day between the two tries, so it's unlikely.
10. **May a shift be handed over before any tank is set up?** It's accepted with no dips, and counts in the account as a shift with no tanks. That meets the spec, but NOTES.md doesn't mention it.

### What I tried
All of it gave the right answers, apart from the above. It was on the built server, unless it says that it was a scene.
- **A full or failing disk,** while eight callers recorded doses: a limit on the file's size, and writes and syncs made to fail. No confirmed dose was lost, no refused one was saved, writes resumed by themselves, and retries left just one of each. In a scene, an acceptance on a full disk left the shift on offer, and worked later.
- **Too little memory.** At 24 MB, writes got 507 and reading the shift got 503. The server stayed up.
- **Upgrades** from builds of 1ef5b77, 02d368a and 2c84a41, stopped cleanly or killed with a shift on offer, and with kills during the new release's start. The figures, entries, offer and idempotency keys all carried over. Each old build refused the journal once it had a move, and left it unharmed.
- **Backups.** Twelve plain copies of the folder, taken under load, all opened with every entry that had been confirmed.
- **Ten years,** by slow/ten_years.py. The whole account took 0.05 s, and at most 0.3 s with 16 callers.
- **The largest shift, with names of 255 bytes,** the most that `TOKENS` allows. After a restart it was accepted in 0.59 s. The store's guide gives a change about 1 s, so a much slower machine may refuse it.
- **Races.** 300 rounds of an acceptance, a withdrawal, a tighter tolerance and a read, all at once.
- **Keys:** one key from two people, and empty or 5,000-byte ones. In a scene, a retry with the clock set back, and one after 23 hours and a power loss.
- **Odd input:** names in `TOKENS`, volumes with exponents or 5,000 digits, control characters in notes, times with offsets or microseconds, a tank's history in pages, a proxy's headers, and 3,000 wrong tokens before a good one.

The disk faults were simulated or injected, and no real disk was filled. I didn't go over what README.md calls proved, since the issue left that out.
