# Notes

## Open questions about the spec

None.

## Rules that must always hold

1. A merge never loses any of my file contents, or a comment or a star.
2. No folder holds two names that differ only in case.
3. After a merge, my link opens the same content as before.
4. Nobody gains access to my file or my comment unless I confirmed it.
5. The preview lists every change in access. Nothing moves until it's confirmed, and then exactly that happens, all of it or none.
6. I get every change that I'm allowed to see, and nothing that I'm not.
7. A merge never creates or raises a share of my file or my folder unless my preview listed it and I confirmed.
8. If my confirmation lets a merge into my folder, as many unseen folders, files and comments arrive as my preview said.
9. A preview tells me nothing of what I can't see, apart from what follows from those three numbers, from my `incoming_shares`, from the steps whose ends I can see, and from the shares and changes in access that are listed for me. A `leave` step's only end is its item. What a refused preview tells is under Limits.
10. After a merge, each kept member still sees all that they saw and edits all that they edited, or whatever it was paired or folded into.
11. A merge changes nothing in what I left behind, nor who may see or edit it.
12. A move never loses a file's content, a comment, a star or a link.
13. No folder ever ends up inside itself.
14. A move happens whole or not at all, and one that's refused changes nothing.
15. Once I've ended a member's share of my item, no proposal makes it unless I confirm afterward.
16. No merge hands me a folder with a share that my preview didn't count.
17. Nobody else's move opens my folder to anyone.
18. My feed has the same entries in the same order, whatever the size of its pages.

## Other rules

Roles
- A file belongs to whoever added it, a comment to its author, and every folder to the owner of the top folder that it's in.
- Sharing a folder that holds a colleague's file or comment waits for that colleague, as a merge does. If they never answer, the way out is to delete what they own. A merge can leave it behind instead.
- A role on a folder reaches all that's in it. A folder's owner is an editor of other people's files in it.
- A viewer may read, comment and star. An editor may also add to a folder, replace a file's content, rename or delete what's in a folder, and delete anyone's comment on what they edit. Only an item's owner may share it or link to it.
- Whoever may delete an item may end its shares and links. A member may always end their own.
- Adding a file or a comment is its owner's consent to those who can see its place then.
- People keep their own files and comments when their share ends, but can't rename those files.
- A member's links to files that they can't see are deleted whoever ends their share, even if it wasn't there yet. Lowering a share, or deleting its item, doesn't count as ending it.
- Every member can list all members' names. The admin has no folders, but can make a token for anyone.

Names
- A name has 1 to 255 bytes, with no slash, control character or outer space, and isn't "." or "..". An older name may have a control character from U+0080 to U+009F, until it's renamed.
- Names are compared by Unicode's case folding, and however their accents were typed. So I pairs with i, and not with Turkish ı. Top folders may share a name.

Moves
- Moving is the mover's own confirmation, for what they own in what moves, and nobody else's. A move never waits for anyone.
- A folder that an editor added is still the top folder's owner's, so the editor can't move it to where more people see it.
- Owning a file isn't enough to move it. That takes an editor of its folder.
- Moving an item to the folder that it's in needs the same roles as any other move.
- A link stays even if its creator no longer sees the file after the move, until a share of theirs under that top folder is next ended. They can still end it themselves.

Merges
- The requester has to own one folder and be able to edit the other, until it's applied. Neither folder may be inside the other. Both folders' owners have to confirm, and so does the owner of each item on which it creates or raises a share.
- A higher role is a gain. So is a link that comes to open another file, and so is seeing the item that another was folded into.
- The source folder is paired with the target, and is gone afterward unless something is left in it. A pair keeps the target's spelling.
- A file folds into one with the same content identifier in the folder that its own is paired with, whatever their names. That's the copy of the same name if there is one, and else the oldest. Copies in unrelated subfolders, or on one side only, stay apart.
- In a clash the source's item is renamed, to the first free "plan (2).txt". A file and a folder clash too. A long name is cut to fit.
- What moves keeps its id and its own shares. Files keep their owners, and folders pass to the target's.
- A paired folder's shares end with it, so the source's members don't join the target unless they're kept. A folded file's shares pass to the file that stays, and its owner becomes an editor of that.
- The folders' owners are shown the changes to all that they can see, and a step only if they see both of its ends. A step has its `new_name` only if they see the folder that the item leaves, since the number would tell what else is there. Anyone else who's asked is shown only the changes to what they own.
- A share that the merge creates or raises is listed even if its member has that role through a folder. It's shown to its item's owner, to either folder's owner who can see that item now, and to nobody else.
- If another request sets or ends such a share after its item's owner has confirmed, that owner has to confirm again, even if the share is back as it was.
- `incoming_shares` only counts. If a share ends on one arriving folder and the same share is given on another, the target's owner's confirmation stands, unless the rest of their preview changes.
- Repeats count toward the limit of either list, so 101 copies of one member's id get 400. In a list that's accepted they count once, and the proposal shows each id once.
- Nobody else hears of a proposal until its requester has confirmed it. Those who are asked then get the ids of both its folders, even of one that they can't see. Only the requester gets `keep_member_ids` and `leave_ids`.

Keeping members
- Going down from the source, a kept member gets a share of each paired folder's pair. Its role is the one that they have on that folder just before the merge, however they came by it. An owner counts as an editor.
- No such share is made or changed where they'd have at least that role anyway, counting the shares made above it. So someone with no role in the source gains nothing.
- What they gain in the target waits for its owners, and their shares count toward the quotas.

Leaving items
- A left file or folder stays as it is, with all that's in it. It doesn't pair, fold, move or take up a name in the target.
- It has to be directly in the source, or in a folder that pairs. The first id in the list that isn't gets `cannot_leave`, or 404 if it's no item that the requester can see. A comment isn't an item.
- If it's later deleted or stops fitting, by a move for instance, the proposal has lapsed, for as long as that's so.
- The folders above it, up to the source, stay too, with their ids, owners, shares, comments and stars. They still pair, the rest of what's in them is poured, and kept members get shares of their pairs.
- Nobody has to confirm on account of what stays, and `arriving` doesn't count it.

Feeds, stars and links
- A feed's entry shows its item as it is when it's read. One that's hidden by then looks the same as one that was deleted. An entry's `merged_into` stays, even if the item that it names is hidden by then.
- With no `limit`, a page of the feed has up to 500 entries, and may have fewer though there are more.
- A star on an item that its member can't see is kept, but hidden. It takes no place in a page of stars.
- A link can only be to a file. It shows that file's present name and content identifier, and no comments.

Limits
- A step is shown even if the folders around its ends are hidden. So it can tell me that my item's hidden folder pairs, and a fold tells me that no hidden copy came first.
- I can tell a little of how much is hidden from me. Ids are given out in order, so a gap counts what others have added. A refusal at a quota, even of a preview, counts hidden items too. A proposal that I'm asked about says that it has lapsed or that its folders are nested, even if the cause is hidden. Hidden stars make my list of stars slower. And a page is cut short if its items have over 100,000 folders above them, hidden or not.
- A move tells an editor of two folders whether they're under the same top folder, even if that's hidden.
- While a merge is open, a folder's owner can test guesses about the other side. If I add a folder or a file to my target, `arriving`, `shares` and `incoming_shares` tell me whether the hidden source has that folder's name or that content identifier. They can also tell me who has a share of that folder. If I rename a folder and the proposal lapses, something is being left in the one that paired with it.
- Nothing limits a member's rate of requests, so one can slow the others, and they may share with anyone unasked. Each share and unshare of a folder grows the other person's feed, which is never trimmed.
- A merge is refused if it would put too many links on one file. If 101 linked files fold into one, the preview gets `over_quota`, and doesn't say which file. Someone whose share has ended can also use up that quota, by linking to their own file, until the folder's owner ends those links.
