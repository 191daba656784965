# Reviews

## 2027-01-09, at a1bc8cd

One small bug. I found no lost content, no panic, and no way to open someone's file or comment without their confirmation.

### What I tried

All of it ran against the built program, on Postgres.

- Names that clash in several scripts, long names that clash, odd content identifiers, bad ids, bodies and paging, pages of the longest comments, and retries under one key.
- A stranger on most routes that take an id. The replies were the same as for ids that don't exist.
- About 15,000 random requests from 12 callers at once, through two copies of the server, with 270 proposals applied and 365 moves accepted. None got a 5xx. Copies built from the feeds alone matched the tables, and so did the trees' stored sizes. Postgres logged some deadlocks over the trees' locks, and their retries went through.
- Killing the server at three points in a merge of 49,000 files. Nothing had moved, and a retry applied it.
- Merges of 49,000 comments, 24,000 clashes and 20,000 linked files, which each took 11 s or less. A write at the bottom of the deepest tree, shared with 100 members, took 4 to 5 s. Its CPU limit is 5 s, though I didn't see it fail.

### Bugs

1. **The feed ignores `limit`.** (Minor.)
   - Input: a new member adds three top folders, and calls `GET /changes?after=0&limit=1`.
   - Right answer: one entry, `next` 1 and `has_more` true. README.md says "Lists of any length take `limit`", and makes no exception for the feed.
   - What it did: it sent all three, with `next` 3. `limit=0` gets 200 too, where `/starred` answers 400. So a client can't ask for a smaller page, and one of long comments came to 20 MB.

### For the owner to decide

These follow from the rules as they're written, so I don't count them as bugs. I saw each one, and each could hurt a user. The likeliest to hurt come first.

1. **Files that merely have the same content fold, whatever their names.** The source has empty `__init__.py` and `py.typed`, and the target has an empty `.gitkeep`. After the merge there's only `.gitkeep`. The preview does list the folds. If 101 such files have links, the merge gets `over_quota`, and isn't told which file.
2. **A folder can become mine with a share that I was never shown.** Bo asks to merge his S into Ann's T, and she reads her preview: one folder arriving, and no `shares` or `access`. He then makes Di an editor of S/Invoices. Ann's digest still counts. She now owns Invoices, and Di edits whatever she puts there. Rule 7 holds, since the merge didn't create that share.
3. **My file can fold into that of someone I've removed.** Ann has ended Bo's share of T, where he left a file. She merges in her own copy, with her comment on it. Bo now owns the only copy, and deletes it, with her comment. Her preview did show him becoming its owner.
4. **An editor can use a move to outlast their share.** Bo is an editor of Ann's T, and also has a share of T/X. He moves her file from T to X, which asks nobody. She ends his share of T, and he still edits the file.
5. **An editor can open my folder by moving it** (NOTES.md's second open question). Bo moves Ann's empty folder Layoffs into one that's shared with Cy. Cy sees its name, and edits the file that Ann adds to it afterward.
6. **A link goes on following a file that was moved out of its creator's sight.** Bo's linked file was folded into Ann's, in her folder A, which he edits. She ends his share of the file, moves it to a private folder, ends his share of A, and replaces its content. He gets 404 for the file, but his link shows the new content identifier. She can list that link.
7. **The way round a refused move can fail** (NOTES.md's first open question). Ann's file has Bo's comment, and the destination has 50 other viewers, so her move gets 403. She shares the file with all 50, as README.md says, and Bo confirms each. The move then gets `over_quota`, since those shares and the destination's both count.
8. **Someone I've removed can stop me sharing.** Bo makes 100 links to the file that he left in Ann's T. Her next share of T gets `over_quota`, and isn't told which file.
9. **Someone who's no longer needed can still decline.** Bo was asked about Ann's merge because of one file, which she then deleted. His decline still closes it.
10. **Any member can stall the rest during a large merge.** A stranger sent 40 writes to a tree that was being merged. Each waited, and then got 404. Meanwhile a third member's read of their own folder took 8 s.
11. **The target's owner can test guesses about a hidden source,** as NOTES.md says. Adding a file with a guessed content identifier changed both `arriving` and `shares`.
12. **A name can be cut although it would have fitted.** A clashing name of 250 bytes that ends in `-v1234.txt` came out ending in `-v (2).txt`. Whole, it would have had 254 bytes.

## 2027-01-09, second review, at 96e21a2

No new bug. The code is the same as in the review above, and the feed still ignores `limit`.

### What I tried

All of it ran against the built program, on Postgres. The large trees were filled by SQL.

- An upgrade: data written by the first version (da4572d), then two copies of this one started at once. The feed, a link, a star and an old name with a control character all survived. A merge that was open asked its owners again, and then applied.
- Cutting the database's connections ten times a second, while four callers retried under keys. 70 tries got 503, and each of the 600 comments was saved once.
- One key used by two members, on two items, by ten callers at once, and again after its move or share had been undone. Nothing was done twice.
- Two opposite merges confirmed at once, and a link, a star and a comment through three folds in a row.
- NULs, lone surrogates and SQL's own quoting in comments, content identifiers and members' names. README.md's example works as written.
- Size, where the last review didn't look. Nothing failed:
  - A merge of 49,700 files with the longest names, between two owners who see both sides, confirmed during 12 previews of it. That took 22 s, and the server peaked at 3.8 GB.
  - A merge that carries 24,000 shares over (2 s), a share that asks 20,000 owners (1 s), and deleting a tree with 4.9 million stars (14 s).
  - One page of the feed with two of the deepest trees and 496 of the longest comments (1 s), and 19,600 hidden stars on files with 99 shares each (2 s).
  - Writes at the bottom of the deepest tree, with 100 members and the longest names. They took 3 to 5 s alone, and up to 6.5 s four at a time.

### For the owner to decide

As above, these follow from the rules as they're written, and I saw each one. The likeliest to hurt come first.

1. **The feed can report a folder as deleted before it says that its contents moved out.** Ann's client is up to date, with Draft/Art/logo.png. She renames Draft, and merges it into Final. Her feed then has Draft `removed` with no `merged_into`, then Art in Final, then Draft `removed` with `merged_into`. The first is the rename's entry, shown as Draft is now. logo.png has no entry, since it didn't change. So a client that deletes a removed folder with what's in it loses its copy of logo.png, and the feed doesn't bring it back. In the same way, after she stars A and moves A/B out and A into B, the feed puts A inside B while the client still has B inside A. README.md doesn't warn a client's author of either.
2. **Someone I've removed goes on seeing the team's work on a file that they once added.** Bo added plan.txt to Ann's T, and she ended his share. She then replaced its content and commented on it. He read both, made a public link to her version, and overwrote it. He has no share of the file for her to end.
3. **A share that's waiting isn't stopped by ending it.** Ann shares T with Cy, which waits for Bo. She changes her mind and sends `DELETE /items/T/shares/Cy`, which gets 404, as it does when a share is already gone. Bo then confirms, and Cy sees T. She had to decline the proposal instead.
4. **A stranger can flood my feed,** as NOTES.md says. Ten shares and unshares of a full folder took the stranger 8 s, and added 996,000 entries to Cy's feed for good. Her own next change came after about 2,000 pages of them.
5. **A name may be a path on Windows.** A stranger shared a file named `..\..\run.bat` with Cy, unasked, and it came in her feed under that name. A client that writes names to disk has to guard against this itself.
6. **An editor can end my links and shares without my hearing of it.** Bo, an editor of T, ended Ann's link to her file and her share of it with Di. Her feed had nothing.
7. **Dead proposals can stop me lowering a share.** With 100 open merges, all lapsed, making an editor a viewer got `over_quota`. A lapsed proposal is still shown as `open`, and only its preview or a confirmation tells otherwise.
8. **Different words can pair, and a number can land mid-name.** The folders Maße and Masse paired, since case folding makes ß into ss. A clashing file named `Dr. Lee notes` would become `Dr (2). Lee notes`, and `a.tar.gz` would become `a.tar (2).gz`. The preview shows all of these.
