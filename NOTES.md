# Notes

## Open questions about the spec

- Should setting or ending a share void everyone's confirmation of a waiting share, even if the folder belongs to someone other than its requester at that moment? Today it voids only the requester's, which shows if a merge hands the folder back. If it may void everyone's, the column `share_decision.turns_by_owner` can go.

## Rules that must always hold

1. No merge or move loses any of my file contents, comments, stars or links, and my link then opens the same content as before.
2. No folder holds two names that differ only in case.
3. No folder ever ends up inside itself.
4. Nobody gains access to my file, folder or comment, or a new or higher share of it, unless I confirmed it. Someone else's move is no exception. A share that a merge makes has to be in the preview that I confirmed. Once I've ended a member's share of my item, no proposal makes it unless I confirm afterward.
5. Nothing moves until its preview is confirmed, and then exactly that happens. The preview lists every change in access. If the merge is into my folder, my preview also counts the unseen folders, files and comments that arrive, and every share that comes with a folder that I'm handed.
6. My feed has every change that I'm allowed to see, and nothing that I'm not. It has the same entries in the same order, whatever the size of its pages.
7. A preview tells me nothing of what I can't see, apart from what follows from its counts, from the steps whose ends I can see, and from the shares and changes in access that are listed for me. A `leave` step's only end is its item. The exceptions are under "What isn't hidden".
8. After a merge, each kept member still sees all that they saw and edits all that they edited, or whatever it was paired with or folded into.
9. A merge changes nothing in what I left behind, nor who may see or edit it.
10. A proposal or a move happens whole or not at all, and one that's refused changes nothing.

## Other rules

These are the ones that neither SPEC.md nor README.md gives.

Roles
- A file belongs to whoever added it, a comment to its author, and every folder to the owner of the top folder that it's in.
- A role on a folder reaches all that's in it. A folder's owner is an editor of other people's files in it.
- A viewer may read, comment and star. An editor may also add to a folder, replace a file's content, rename or delete what's in a folder, and delete anyone's comment on what they edit. Only an item's owner may share it or link to it.
- Someone whose share has ended keeps their comments as well as their files, but can't rename those files.
- The admin has no folders.

Sharing
- If a proposal waits for a colleague who never answers, the way out is to delete what they own. A merge can leave it behind instead.
- Adding a file or a comment is its owner's consent to those who can see its place then.
- Whoever may delete an item may end its shares and links. A member may always end their own, even a link to a file that they no longer see.
- A member's links to files that they can't see are deleted whoever ends their share, even if it wasn't there yet. Lowering a share, or deleting its item, doesn't count as ending it.
- A member may share with anyone unasked, which grows that person's feed. Nothing limits a member's rate of requests, so one can slow the others.

Names and texts
- A name has 1 to 255 bytes, with no slash, control character or outer space, and isn't "." or "..". An older name may have a control character from U+0080 to U+009F, until it's renamed.
- Names are compared by Unicode's case folding, and however their accents were typed. So I pairs with i, and not with Turkish ı. Top folders may share a name.
- A content identifier has 1 to 255 bytes, and a comment has 1 to 10,000 characters.

Moves
- Moving is the mover's own confirmation, and nobody else's, so a move never waits for anyone.

Merges
- The requester has to own one folder and be able to edit the other, until it's applied. Neither folder may be inside the other.
- A higher role is a gain, and so is a new or higher share. So is a link that comes to open another file, and so is seeing the item that another was paired with or folded into.
- The source folder is paired with the target, and is gone afterward unless something is left in it. A pair keeps the target's spelling.
- A file folds into one with the same content identifier in the folder that its own is paired with. That's the copy of the same name if there is one, and else the oldest. Copies in unrelated subfolders, or on one side only, stay apart.
- In a clash the source's item is renamed, to the first free "plan (2).txt". A file and a folder clash too. A long name is cut to fit.
- What moves keeps its id and its own shares. Files keep their owners, and folders pass to the target's.
- A paired folder's shares end with it. A folded file's shares pass to the file that stays, and its owner becomes an editor of that.
- Repeats count toward the limit of either list, so 101 copies of one member's id get 400. In a list that's accepted they count once, and the proposal shows each id once.
- A merge is refused if it would put too many links on one file. If 101 linked files fold into one, the preview gets `over_quota`, and doesn't say which file. Someone whose share has ended can also use up that quota, by linking to their own file, until the folder's owner ends those links.

Previews
- Nobody else hears of a proposal until its requester has confirmed it. Those who are asked then get the ids of both its folders, even of one that they can't see.
- A step has its `new_name` only if its reader sees the folder that the item leaves, since the number would tell what else is there.
- A share that the merge creates or raises is listed even if its member has that role through a folder.
- `incoming_shares` only counts. If a share ends on one arriving folder and the same share is given on another, the target's owner's confirmation stands, unless the rest of their preview changes.

Keeping members
- A kept member's role on a folder is the one that they have just before the merge, however they came by it. An owner counts as an editor.
- The shares are made going down from the source, and each counts toward the role that they'd have anyway below it. Someone with no role in the source gains nothing.
- What they gain in the target waits for its owners, and their shares count toward the quotas.

Leaving items
- A left file or folder stays with all that's in it. It doesn't pair, fold, move or take up a name in the target.
- The first id in the list that can't be left decides the refusal, which is 404 if it's no item that the requester can see. A comment isn't an item.
- A proposal has lapsed only for as long as a left item is missing or doesn't fit.
- The folders that stay above it keep their ids, owners, shares, comments and stars. They still pair, the rest of what's in them is poured, and kept members get shares of their pairs.
- Nobody has to confirm on account of what stays.

Feeds, stars and links
- In the feed, an item that's hidden by the time that it's read looks the same as one that was deleted. An entry's `merged_into` stays, even if the item that it names is hidden by then.
- With no `limit`, a page of the feed has up to 500 entries, and may have fewer though there are more.
- A star on an item that its member can't see is kept, but hidden. It takes no place in a page of stars.
- A link shows its file's present name and content identifier, and no comments.

What isn't hidden
- A step is shown even if the folders around its ends are hidden. So it can tell me that my item's hidden folder pairs, and a fold tells me that no hidden copy came first.
- I can tell a little of how much is hidden from me. Ids are given out in order, so a gap counts what others have added. A refusal at a quota, even of a preview, counts hidden items too. A proposal that I'm asked about says that it has lapsed or that its folders are nested, even if the cause is hidden. Hidden stars make my list of stars slower. And a page is cut short if its items have over 100,000 folders above them, hidden or not.
- A move tells an editor of two folders whether they're under the same top folder, even if that's hidden.
- While a merge is open, a folder's owner can test guesses about the other side. If I add a folder or a file to my target, `arriving`, `shares` and `incoming_shares` tell me whether the hidden source has that folder's name or that content identifier. They can also tell me who has a share of that folder. If I rename a folder and the proposal lapses, something is being left in the one that paired with it.
