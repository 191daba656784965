# Pouring one folder into another

A file syncing catalog, as an HTTP service on Postgres. It merges one folder tree into another: subfolders pair by name, files with the same content identifier fold together, true clashes are renamed, and comments, stars and links carry over. A preview shows who would gain or lose access, and nothing moves until the owners have confirmed. It stores content identifiers, and not contents.

## Running it

Build it with `stet build`. It needs Postgres 14 or later, and makes its own tables. Several copies can share one database.

    export ADMIN_TOKEN=$(openssl rand -hex 16)
    DATABASE_URL=postgres://… tmp/main      # or, on a development database: kit/bin/with-database tmp/main

It listens on HOST and PORT, which are 127.0.0.1 and 8080 by default. On an empty database, in a shell with the same ADMIN_TOKEN:

```sh
call() { token=$1 path=$2; shift 2; curl -s "127.0.0.1:8080$path" -H "Authorization: Bearer $token" "$@"; echo; }
field() { python3 -c "import json, sys; print(json.load(sys.stdin)['$1'])"; }

call $ADMIN_TOKEN /members --json '{"name": "ann"}'
call $ADMIN_TOKEN /members --json '{"name": "bo"}'
ann=$(call $ADMIN_TOKEN /members/1/token -X POST | field token)

call $ann /folders --json '{"name": "Draft"}'
call $ann /folders --json '{"name": "Final"}'
call $ann /files --json '{"parent_id": 1, "name": "Plan.txt", "content_id": "c1"}'
call $ann /files --json '{"parent_id": 2, "name": "plan.txt", "content_id": "c2"}'

call $ann /merges --json '{"source_id": 1, "target_id": 2}'
call $ann /items/2/shares --json '{"member_id": 2, "role": "viewer"}'
call $ann /proposals/1/preview      # Plan.txt becomes "Plan (2).txt", and Bo gains access to it.
digest=$(call $ann /proposals/1/preview | field digest)
call $ann /proposals/1/confirm --json "{\"digest\": \"$digest\"}"
call $ann /changes
```

## The API

Send a token as `Authorization: Bearer …`. An item is a file or a folder, and one that you can't see gets 404. A 409 has a `code`. Lists of any length, including the feed, take a `limit` from 1 to 500, and `after` from the last page's `next`. A page of very deep items may be short, so go on while there's a `next`. A write can be retried under an `Idempotency-Key`, unless it makes a token.

| Route | Body | What it does |
|-|-|-|
| `POST /members` | `name` | The admin adds a member |
| `POST /members/:id/token` | | The admin replaces a member's token |
| `GET /members` | | Everyone's id and name |
| `POST /folders` | `name`, `parent_id` | Adds a folder, or with no parent a top folder |
| `POST /files` | `parent_id`, `name`, `content_id` | Adds a file |
| `GET /folders`, `/shared`, `/starred` | | Your top folders, what's shared with you, and what you've starred |
| `GET /items/:id`, `/items/:id/children` | | An item, and what's in it |
| `PUT /items/:id/name` | `name` | Renames it |
| `PUT /items/:id/parent` | `parent_id` | Moves it, with all that's in it, to another folder under the same top folder |
| `PUT /items/:id/content` | `content_id`, `replaces` | Replaces a file's content, if that's still `replaces` |
| `DELETE /items/:id` | | Deletes it, with all that's in it |
| `POST`, `GET /items/:id/comments` | `text` | Adds a comment, or lists them |
| `GET`, `DELETE /comments/:id` | | Shows or deletes one |
| `PUT`, `DELETE /items/:id/star` | | Stars it, or takes the star off |
| `POST`, `GET /items/:id/links` | | Makes a link to a file and shows its `token` once, or lists them |
| `DELETE /links/:id` | | Ends a link |
| `GET /open/:token` | | Shows a link's file to anyone |
| `GET /items/:id/members` | | Who has which role on it |
| `POST /items/:id/shares` | `member_id`, `role` | Proposes a share, as `viewer` or `editor`, and confirms it for you |
| `DELETE /items/:id/shares/:member_id` | | Ends a share, or stops one that's waiting |
| `POST /merges` | `source_id`, `target_id`, and optionally `keep_member_ids` and `leave_ids` | Proposes a merge |
| `GET /proposals`, `/proposals/:id` | | Those that you made or were asked about: `open`, `applied` or `declined` |
| `GET /proposals/:id/preview` | | Its `steps`, its changes in `access`, who it's `waiting_for`, and a `digest`. A merge's has more, as below |
| `POST /proposals/:id/confirm` | `digest` | Confirms that preview. The last confirmation applies it |
| `POST /proposals/:id/decline` | | Closes it, for everyone |
| `GET /changes?after=0` | | Your feed: `item`, `comment`, `removed` (perhaps with `merged_into`) and `proposal` entries. Go on from `next` while it `has_more` |

A move answers 204. What moves keeps its id, name, owner, own shares, links, comments and stars, and inherits roles from its new place alone. Nothing pairs, folds or is renamed, and moving an item to the folder that it's in changes nothing. An open merge goes on from the folders as they are afterward. A move that's refused changes nothing, and gets the first of these that applies:

| Refusal | When |
|-|-|
| 400 | The body isn't just a `parent_id` that's an id |
| 404 | You can't see the item or the destination, or either is no item |
| 403 | The item is a top folder, or you aren't an editor of both the folder that it's in and the destination |
| 409 `not_a_folder` | The destination is a file |
| 409 `other_tree` | The destination is under another top folder |
| 409 `nested` | The destination is the folder that's moving, or is inside it |
| 409 `name_taken` | The destination has that name already, in any case, for a file or a folder |
| 403 | Someone would gain access to a folder, a file or a comment that isn't yours, or a higher role on it. The item's owner can first share it with those people, which asks everyone who's needed |
| 409 `over_quota` | An item would have over 100 shares and links, with those of its new folders |

A merge drops the source's members, apart from those in `keep_member_ids` (100 at most). Their role on each folder that pairs becomes a share of its pair, unless they'd have that role there anyway. An unknown member gets `bad_member`.

The items in `leave_ids` (1,000 at most) stay as they are, and so do the folders above them, up to the source. Each has to be directly in the source or in a folder that pairs, or the request gets `cannot_leave`. If that stops being so, the proposal has `lapsed`. A left item's step has the action `leave` and no `into_id`, and the `pair` step of a folder that stays has `"stays": true`. Only the requester is shown either list.

A merge's preview also has `shares`, which lists each share that it would create or raise on a file or a folder of the target, in order of item and then member. An entry has `item_id`, `member_id`, and the share's role `before` and `after`, with `no_access` for no share.

The target's owner, and nobody else, also gets `arriving`. Its `folders`, `files` and `comments` count what they can't see now and would have in the target afterward, at any depth. A folder that pairs and a file that folds aren't counted, but their comments are. Nothing that stays in the source is counted.

They alone get `incoming_shares` too. It covers each folder that would pass to them from another owner, at any depth, whether or not they can see it now. It has one entry for each `member_id` and `role`, with `folders`, the number of those folders on which that member would have a share with that role. They aren't listed themselves. Entries are in order of member, with viewer before editor.

A confirmation counts only if your preview is the same as when you gave it. For a share, it also stops counting once that member's share of that item is set or ended by another request. For a merge, it stops counting once another request sets or ends a share of your item that the merge would create or raise. You're then asked again when someone next confirms.

An item's owner can end any other member's share of it, even if there's none yet. That answers 204 and counts as ending it, so a proposal that would make the share stays open and needs their word again. Anyone else can only end a share that exists.

Ending a member's share also deletes each of their links to a file that they can't see afterward, anywhere under that top folder. A move or a merge alone deletes no link.

## What's checked, and how

The numbers are those of the rules in NOTES.md.

**Proved.** A request loads the part of the catalog that it needs, works out a *change* to that part, and saves it. The proofs are about working it out. The gaps that they share are listed after them.

Roles
- A member sees just what they own or were given, and all that's inside that. They edit an item just if they own it or a folder above it, or were made an editor of one of those. A link has a role on its file and nothing else.
- (6) An item or a comment is shown, in the feed or elsewhere, just if the member has a role on it. It never names a parent that they can't see.

Consent
- (4) A change is saved only if the owner of everything that someone gains, or gets a new or higher share of, has confirmed it. The one exception is something that's just being added, which is open to those who see its place.
- (4, 5) Confirming a proposal takes the digest of your own preview, and counts only while your preview still has that digest. Asking for a share counts as confirming it. Any other write counts as confirmed by its caller alone.

Previews. A proposal's *deciders* are the owners of a merge's two folders, or the member who asks for a share.
- (5, 7) A decider's preview lists every change in access to what they can see, and no other. Anyone else's does the same for what they own. That covers members and links, on both items and comments.
- (7) Only a decider's preview has steps, and only ones whose ends they can see.
- (4, 7) Each share that a merge creates or raises is in the preview of its item's owner. It's in anyone else's only if they're a decider who can see that item.
- (5) The `incoming_shares` in the target's owner's preview counts every other member's share of what passes to them, under the right member and role, and counts nothing else. Its order, and that nobody else gets it, are only tested.
- A proposal shows its requester the whole request, and shows nobody else a merge's lists of whom to keep and what to leave.

Merges and moves
- (1) Before a merge is saved, each star on what's paired or folded away is copied to the item that it becomes.
- (2) If no folder had two names that clash before a merge, none has afterward. That names which differ only in case do clash is only tested.
- (1, 3) A move changes only its item's parent. Every file, folder, comment, share and link is otherwise as it was, and it puts no folder inside itself. That stars stay is only tested, and so is rule 3 for the other writes.

Feeds and locks
- (6) A change gives each member a feed entry for every item and comment that now looks different to them, and for no other. It says what an item was folded into only if they can see that. Entries for stars and proposals are only tested.
- A write asks to lock the trees that it changes before it loads them, in the same transaction. So does adding a star. A new top folder asks to lock a member's list of them instead.

The proofs leave out these things, which are only tested:
- Loading and saving. That's the SQL, the code that turns its rows into a catalog and a change back into rows, and whether a request loaded all that its change affects.
- Most of the routes' own work: that each uses the proved code, for the right member, and sends what that gives. For instance, it isn't proved that a merge's route saves the merge that the proofs are about, or finds the right deciders, or that `GET /open/:token` shows the right file.
- That a request which should succeed does, or that it ends at all. A route that refused everything would pass.
- That different previews have different digests, and that a confirmation is voided when a share that it covers is set or ended.

**Checked on every call**
- (1) A merge may only fold an item into one that stays and has the same content. Given that check, it's proved that every file's content is still there, that every link opens the same content, and that every comment follows its item.
- (8, 9) No merge is previewed or applied unless each kept member keeps every role, with an owner counting as an editor. Each item in `leave_ids` also has to be just as it was, with the same shares and the same role for every member and link. It's proved that a merge which passes the check does both. The check also goes through all that's in a left folder, but finding those is only tested.
- (2) The database refuses two names that clash in one folder, whichever route writes them.

**Only tested**
- Which items pair, fold, are renamed, can be left and stay, and which shares are made, against a plain model. That includes that the folders above a left item are untouched, and that stars on what stays are.
- Who may use each route, and loading and saving rows. Generated histories of up to 96 steps have every kind of write to the catalog. Each has to be accepted just when the rules allow it, and its rows are compared with a plain model.
- (1, 3, 10) In those histories, a move has to get the very reply that's given above, apart from the 400, `not_a_folder` and `over_quota`, which have plain tests. It has to leave the stars alone, and every row of the catalog if it's refused. No step may leave a folder inside itself.
- (4, 5) The rest of each preview, including `arriving`, and sending it. In those histories things change between one confirmation and the next. When a proposal is applied, what each owner who was needed last confirmed is compared with what was saved, and no share may be made that was set or ended since its item's owner confirmed, even one that didn't exist yet.
- (3, 5, 10) The SQL that finds a node's tree and locks it. Tests hold a tree's lock against each kind of write, race merges and moves with each other and with other writes, and cut them off with crashes and network faults.
- (6) Storing and reading the feed. In those histories, a copy that's built from it alone has just what its member may see. In feeds of drawn shapes, a page from any position and with any limit is just that part of the whole.
- (6, 7) That a reply doesn't depend on what's hidden from its reader. Every read but the preview has to stay the same while others do generated things that are hidden from the reader. Three scenes are played with and without a secret, and compare previews and writes too. The target's owner has to get the same steps whatever the hidden files are, and one scene checks that hidden items that are left, and members who gain nothing, change nothing that they're shown.
- That work on a whole tree reads each row only a few times, even when Postgres's statistics are lopsided.
- (6) That the feed, shares and stars can be read to their ends when they reach into many of the deepest trees.

**Not kept hidden.** A step tells something of the hidden folders around its ends, and an open merge lets a folder's owner test guesses about the other side. Ids, quotas, a lapsed proposal, a short page and the time that a reply takes also tell a little. NOTES.md has these under "What isn't hidden".

## Size

A top folder holds 50,000 items, comments, shares and links in all. An item can have 100 shares and links, counting those of the folders above it. A member can have 1,000 top folders and 100 open proposals. Feeds and closed proposals are never trimmed.

The largest merge (slow/largest.sh: 49,800 files, which 100 members lose and 100 gain) takes 3 to 6 s to preview and 5 to 10 s to apply, in 700 MB. Keeping 100 members and leaving 1,000 items takes about as long. If all 100 have starred every file, it takes 100 s. Other writes to those two trees wait for it, and other requests on its core can wait for a few seconds. Each waiting write holds one of the database's connections, so if there are more than about a dozen, everyone's requests wait too.

The largest move (a folder of as many files, which 100 members lose and 100 gain) takes 3 to 4 s, and other writes to its tree wait for it. A move loads what's in the item, and not what's in the destination.

Ending a share searches its whole tree for the member's links, which takes about 0.2 s in the largest. It takes up to about 3 s if the item or the linked files, with the folders above them, are most of that tree.
