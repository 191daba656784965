# Notes

## Open questions about the spec

- **Does rule 9 rule out a step whose ends I can see, but not the folders around them?** Here it's shown, as it always has been. But it tells me that my item's hidden folder has the same name as the one that it pairs with, and a fold tells me that no hidden copy came first. To close that, steps would only go to someone who sees both of the merge's folders, and the target's owner wouldn't be told of an arriving item that's been shared with them.
- **May I tell how much is hidden from me?** Here I can, a little. Ids are given out in order, so a gap counts what others have added. A refusal at a quota, even of a preview, counts hidden items too. A proposal that I'm asked about says that it has lapsed, even if the cause is hidden. Hidden stars make my list of stars slower. And a page is cut short if its items have over 100,000 folders above them, hidden or not.
- **May a folder's owner test guesses about the other side of a merge?** Here they can, while it's open. If I add a folder or a file to my target, `arriving` and `shares` tell me whether the hidden source has that folder's name or that content identifier. Rule 9 allows those numbers. To close it, any change to my own side would have to wait for the requester to confirm again before I saw a new preview.
- **Should one member be kept from slowing the others?** Here nothing limits their requests, and they may share with anyone unasked. Sixty confirmations of the largest merge at once made another member's read wait 11 s. Sharing and unsharing a large folder grows the other person's feed each time, and feeds are never trimmed. A rate limit would stop both, but would also refuse a busy client.
- **Should a merge be refused for having too many links on one file?** Here it is. If 101 empty files each have a link and fold into one, the preview gets `over_quota`, and doesn't say which file. Someone whose share has ended can also use up that quota, by linking to their own file, until the folder's owner ends those links.
- **Who owns what?** Here a file belongs to whoever added it, a comment to its author, and every folder to the owner of the top folder that it's in. So one merge may need several people's confirmation.
- **Does "nobody gains access without its owner's confirmation" cover plain sharing too?** Here it does. Sharing a folder that holds a colleague's file or comment waits for that colleague. If they never answer, the way out is to delete what they own.
- **Which files fold together?** Here a file folds into one with the same content identifier in the folder that its own is paired with, whatever their names. Copies in unrelated subfolders, or on one side only, stay apart.
- **Do the source folder's members join the target?** Here they don't, and the preview shows them losing access. To keep them, share the target with them first.
- **Can a link be to a folder?** Here it can't. The spec only says what a link to a file does.
- **May someone who's asked about a merge know its two folders' ids?** Here a proposal shows its request to them all, so they get the id of a folder that they can't see, though nothing else of it. Their preview doesn't have that id.

## Rules that must always hold

1. A merge never loses any of my file contents, or a comment or a star.
2. No folder holds two names that differ only in case.
3. After a merge, my link opens the same content as before.
4. Nobody gains access to my file or my comment unless I confirmed it.
5. The preview lists every change in access. Nothing moves until it's confirmed, and then exactly that happens, all of it or none.
6. I get every change that I'm allowed to see, and nothing that I'm not.
7. A merge never creates or raises a share of my file unless my preview listed it and I confirmed.
8. If my confirmation lets a merge into my folder, as many unseen folders, files and comments arrive as my preview said.
9. A preview tells me nothing of what I can't see, apart from those three numbers and the shares and changes in access that are listed for me.

## Other rules

Roles
- A role on a folder reaches all that's in it. A folder's owner is an editor of other people's files in it.
- A viewer may read, comment and star. An editor may also add to a folder, replace a file's content, rename or delete what's in a folder, and delete anyone's comment on what they edit. Only an item's owner may share it or link to it.
- Whoever may delete an item may end its shares and links. A member may always end their own.
- Adding a file or a comment is its owner's consent to those who can see its place then.
- People keep their own files and comments when their share ends, but can't rename those files.
- Ending a share also deletes that member's links to files that they no longer see.
- Every member can list all members' names. The admin has no folders, but can make a token for anyone.

Names
- A name has 1 to 255 bytes, with no slash, control character or outer space, and isn't "." or "..". An older name may have a control character from U+0080 to U+009F, until it's renamed.
- Names are compared by Unicode's case folding, and however their accents were typed. So I pairs with i, and not with Turkish ı. Top folders may share a name.

Merges
- The requester has to own one folder and be able to edit the other, until it's applied. Neither folder may be inside the other. Both folders' owners have to confirm, and so does the owner of each file on which it creates or raises a share.
- A higher role is a gain. So is a link that comes to open another file, and so is seeing the item that another was folded into.
- The source folder is paired with the target, and is gone afterward. A pair keeps the target's spelling.
- A file folds into the copy of the same name if there is one, and else into the oldest.
- In a clash the source's item is renamed, to the first free "plan (2).txt". A file and a folder clash too. A long name is cut to fit.
- What moves keeps its id and its own shares. Files keep their owners, and folders pass to the target's.
- A paired folder's shares end. A folded file's shares pass to the file that stays, and its owner becomes an editor of that.
- The folders' owners are shown the changes to all that they can see, and a step only if they see both of its ends. A step has its `new_name` only if they see the folder that the item leaves, since the number would tell what else is there. Anyone else who's asked is shown only the changes to what they own.
- A share that the merge creates or raises is listed even if its member has that role through a folder. It's shown to its file's owner, to either folder's owner who can see that file now, and to nobody else.
- Nobody else hears of a proposal until its requester has confirmed it.

Feeds, stars and links
- A feed's entry shows its item as it is when it's read. One that's hidden by then looks the same as one that was deleted. An entry's `merged_into` stays, even if the item that it names is hidden by then.
- A star on an item that its member can't see is kept, but hidden. It takes no place in a page of stars.
- A link shows its file's present name and content identifier, and no comments.
