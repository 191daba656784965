# Notes

## Open questions about the spec

- **Who owns what?** Here a file belongs to whoever added it, a comment to its author, and every folder to the owner of the top folder that it's in. So one merge may need several people's confirmation.
- **Does "nobody gains access without its owner's confirmation" cover plain sharing too?** Here it does. Sharing a folder that holds a colleague's file or comment waits for that colleague. If they never answer, the way out is to delete what they own.
- **Which files fold together?** Here a file folds into one with the same content identifier in the folder that its own is paired with, whatever their names. Copies in unrelated subfolders, or on one side only, stay apart.
- **Do the source folder's members join the target?** Here they don't, and the preview shows them losing access. To keep them, share the target with them first.
- **Can a link be to a folder?** Here it can't. The spec only says what a link to a file does.

## Rules that must always hold

1. A merge never loses any of my file contents, or a comment or a star.
2. No folder holds two names that differ only in case.
3. After a merge, my link opens the same content as before.
4. Nobody gains access to my file or my comment unless I confirmed it.
5. The preview lists every change in access. Nothing moves until it's confirmed, and then exactly that happens, all of it or none.
6. I get every change that I'm allowed to see, and nothing that I'm not.
