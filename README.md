# Pouring one folder into another

People who sync files often end up with two versions of a project folder, each shared with different colleagues. This HTTP service merges one into the other. Before anything moves, it shows who would gain or lose access, and waits for the owners to confirm.

In a merge, subfolders with the same name *pair*, and what's in them is merged in turn. Files with the same content *fold* into one. Everything else moves, and is renamed if its name is taken. Comments, stars and links carry over.

The service is only a catalog, which it keeps in Postgres. It stores an identifier for each file's content, such as a hash that the client supplies, and never the content itself.

## Running it

You need Stet, and Postgres 14 or later. These commands build the server, and start it in the background on a development database:

```sh
stet build
export ADMIN_TOKEN=$(openssl rand -hex 16)
kit/bin/with-database tmp/main > server.log 2>&1 &
until curl -sf -o /dev/null 127.0.0.1:8080/healthz; do sleep 1; done
```

To use a database of your own, set DATABASE_URL and run `tmp/main`. The server makes its own tables, and several copies can share one database. It listens on HOST and PORT, which are 127.0.0.1 and 8080 by default.

## Your first merge

Run this in the same shell. Ann has the folders Draft and Final, with a different plan in each, and Bo can see Final.

```sh
call() { token=$1 route=$2; shift 2; curl -s "127.0.0.1:8080$route" -H "Authorization: Bearer $token" "$@"; echo; }
post() { call "$1" "$2" -H 'Content-Type: application/json' -d "$3"; }
field() { python3 -c "import json, sys; print(json.load(sys.stdin)['$1'])"; }

# The admin adds the members, and makes a token for Ann.
ann_id=$(post $ADMIN_TOKEN /members '{"name": "ann"}' | field id)
bo_id=$(post $ADMIN_TOKEN /members '{"name": "bo"}' | field id)
ann=$(call $ADMIN_TOKEN /members/$ann_id/token -X POST | field token)

# Ann sets up her folders.
draft=$(post $ann /folders '{"name": "Draft"}' | field id)
final=$(post $ann /folders '{"name": "Final"}' | field id)
post $ann /files '{"parent_id": '$draft', "name": "Plan.txt", "content_id": "c1"}'
post $ann /files '{"parent_id": '$final', "name": "plan.txt", "content_id": "c2"}'
post $ann /items/$final/shares '{"member_id": '$bo_id', "role": "viewer"}'

# She asks for the merge, and reads its preview.
merge=$(post $ann /merges '{"source_id": '$draft', "target_id": '$final'}' | field id)
call $ann /proposals/$merge/preview

# She confirms that preview by its digest, and looks in Final.
digest=$(call $ann /proposals/$merge/preview | field digest)
post $ann /proposals/$merge/confirm '{"digest": "'$digest'"}'
call $ann /items/$final/children
```

The preview's `steps` say that Draft pairs with Final, and that Plan.txt is renamed to "Plan (2).txt". Its `access` says that Bo would become a viewer of that file. Ann owns everything, so her confirmation is the only one that's needed, and its reply has the status `applied`. Final then has both files, and Draft is gone. When you've finished, stop the server with `kill $!`.

## What to watch out for

- **Files fold by content identifier, whatever their names.** So empty files and blank templates fold too, and only the target's name is left. The preview lists each fold.
- **Someone whose share has ended still owns the files that they added.** They go on reading later versions of those files, and the comments on them. The way out is to delete the file and add a copy.
- **Ending a share stops only that very share.** One that's waiting on a folder above or below it still goes through.
- **The share that gets round a move's 403 stays until it's ended.** It also counts toward the quota of 100 shares and links on an item.
- **In the feed, `removed` is about that one id.** Anything inside that's gone too gets its own entry, so a client mustn't delete what's in a removed folder along with it.
- **The feed's entries show items as they are now.** So a client's copy may not be a tree until `has_more` is false.
- **A name may have a backslash,** as in `..\run.bat`. A client has to check a name before it writes to disk.

## The API

Send a token as `Authorization: Bearer …`. An *item* is a file or a folder, and one that you can't see gets 404. Every 409 has a `code`. A write can be retried under an `Idempotency-Key`, unless it makes a token, so retrying a request for a link makes a second link.

Lists of any length, including the feed, take a `limit` from 1 to 500, and `after` from the last page's `next`. A page of very deep items may be short, so go on while there's a `next`.

| Route | Body | What it does |
|-|-|-|
| `POST /members` | `name` | The admin adds a member |
| `POST /members/:id/token` | | The admin replaces a member's token |
| `GET /members` | | Lists everyone's id and name |
| `POST /folders` | `name`, `parent_id` | Adds a folder, or with no parent a top folder |
| `POST /files` | `parent_id`, `name`, `content_id` | Adds a file |
| `GET /folders`, `/shared`, `/starred` | | Lists your top folders, what's shared with you, and what you've starred |
| `GET /items/:id`, `/items/:id/children` | | Shows an item, or lists what's in it |
| `PUT /items/:id/name` | `name` | Renames it |
| `PUT /items/:id/parent` | `parent_id` | Moves it, with all that's in it, to another folder under the same top folder |
| `PUT /items/:id/content` | `content_id`, `replaces` | Replaces a file's content, if that's still `replaces` |
| `DELETE /items/:id` | | Deletes it, with all that's in it |
| `POST`, `GET /items/:id/comments` | `text` | Adds a comment, or lists them |
| `GET`, `DELETE /comments/:id` | | Shows or deletes one |
| `PUT`, `DELETE /items/:id/star` | | Stars it, or takes the star off |
| `POST`, `GET /items/:id/links` | | Makes a link to a file and shows its `token` once, or lists them |
| `DELETE /links/:id` | | Ends a link |
| `GET /open/:token` | | Shows a link's file to anyone |
| `GET /items/:id/members` | | Lists who has which role on it |
| `POST /items/:id/shares` | `member_id`, `role` | Proposes a share, as `viewer` or `editor`, and confirms it for you |
| `DELETE /items/:id/shares/:member_id` | | Ends a share, or stops one that's waiting |
| `POST /merges` | `source_id`, `target_id`, and optionally `keep_member_ids` and `leave_ids` | Proposes a merge |
| `GET /proposals`, `/proposals/:id` | | Shows those that you made or were asked about, which are `open`, `applied` or `declined` |
| `GET /proposals/:id/preview` | | Shows you what it would do |
| `POST /proposals/:id/confirm` | `digest` | Confirms that preview. The last confirmation applies it |
| `POST /proposals/:id/decline` | | Closes it, for everyone |
| `GET /changes?after=0` | | Reads your feed |

### Proposals and their previews

A share or a merge starts as a *proposal*, which is applied once everyone who's needed has confirmed it. Its *deciders* are the member who asks for a share, or the owners of a merge's two folders. It also needs the owner of anything that someone would gain.

Each of those people gets their own preview. It has a `digest` to confirm it by, the members that it's `waiting_for`, and these parts:

| Part | What it has | Who gets it |
|-|-|-|
| `access` | Each change in a member's or a link's role | A decider gets the changes to what they can see, and anyone else those to what they own |
| `steps` | What happens to each item in a merge: `pair`, `fold`, `move`, `rename` or `leave` | A decider gets the steps whose ends they can see, and anyone else gets none |
| `shares` | Each share that a merge would create or raise in the target | The item's owner gets it, and so does a decider who can see the item |
| `arriving` | How much would arrive unseen | Only the target's owner gets it |
| `incoming_shares` | The shares that would come with new folders | Only the target's owner gets it |

The entries in `shares` are in order of item and then member. Each has `item_id`, `member_id`, and the share's role `before` and `after`, with `no_access` for no share.

In `arriving`, the numbers `folders`, `files` and `comments` count what the target's owner can't see now and would have in the target afterward, at any depth. A folder that pairs and a file that folds aren't counted, but their comments are. Nothing that stays in the source is counted.

The list `incoming_shares` covers each folder that would pass to the target's owner from someone else, at any depth, whether or not they can see it now. It has one entry for each `member_id` and `role`, with `folders`, the number of those folders on which that member would have a share with that role. The target's owner isn't listed. Entries are in order of member, with viewer before editor.

### When a confirmation stops counting

A confirmation counts only if your preview is the same as when you gave it. It's also voided if another request sets or ends a share that the proposal would create or raise, even if that share ends up as it was. For a merge, that voids only the confirmation of the shared item's owner. For a share, it voids everyone's, or only the requester's if the item belonged to someone else at the time. You're then asked again when someone next confirms.

### Keeping members in a merge

A merge drops the source's members, apart from those in `keep_member_ids`, which can list 100. Their role on each folder that pairs becomes a share of its pair, unless they'd have that role there anyway. An unknown member gets `bad_member`. Only the requester is shown this list.

### Leaving items out of a merge

The items in `leave_ids`, which can list 1,000, stay as they are. So do the folders above them, up to the source. Each has to be directly in the source or in a folder that pairs, or the request gets `cannot_leave`. If that stops being so, the proposal has `lapsed`. Only the requester is shown this list.

A left item's step has the action `leave` and no `into_id`, and the `pair` step of a folder that stays has `"stays": true`.

### Ending a share

An item's owner can end any other member's share of it, even if there's none yet. That answers 204 and counts as ending it, so a proposal that would make the share stays open and needs their word again. Anyone else can only end a share that exists.

Ending a member's share also deletes each of their links to a file that they can't see afterward, anywhere under that top folder. A move or a merge alone deletes no link.

### Moving an item

A move answers 204. What moves keeps its id, name, owner, own shares, links, comments and stars, and inherits roles from its new place alone. Nothing pairs, folds or is renamed. Moving an item to the folder that it's in needs the same roles, and changes nothing. An open merge goes on from the folders as they are afterward.

A move that's refused changes nothing, and gets the first of these that applies:

| Refusal | When |
|-|-|
| 400 | The body isn't just a `parent_id` that's an id |
| 404 | You can't see the item or the destination, or either is no item |
| 403 | The item is a top folder, or you aren't an editor of both the folder that it's in and the destination |
| 409 `not_a_folder` | The destination is a file |
| 409 `other_tree` | The destination is under another top folder |
| 409 `nested` | The destination is the folder that's moving, or is inside it |
| 409 `name_taken` | The destination has that name already, in any case, for a file or a folder |
| 403 | Someone would gain access to a folder, a file or a comment that isn't yours, or a higher role on it. The item's owner can first share it with those people, which asks everyone who's needed |
| 409 `over_quota` | An item would have over 100 shares and links, with those of its new folders |

### Following the feed

Each member has a feed of the changes that they may see. Its entries have the `type` `item`, `comment`, `removed` or `proposal`. A `removed` entry has `merged_into` if its item was paired with or folded into one that the member could see. Start from 0, and go on from `next` while `has_more` is true.

## What's proved, and what's only tested

A request loads the part of the catalog that it needs, works out a *change* to that part, and saves it. The proofs are about working out the change, and they hold for every input. Loading and saving are only tested. The numbers in brackets are those of the rules in NOTES.md.

To run every proof and test, use `stet prove --thorough` and then `stet test --thorough --scripts`.

### What's proved

These hold for roles:
- A member sees just what they own or were given, and all that's inside that. They edit an item just if they own it or a folder above it, or were made an editor of one of those. A link has a role on its file and nothing else.
- An item or a comment is shown, in the feed or elsewhere, just if the member has a role on it. It never names a parent that they can't see (6).

These hold for consent:
- A change is saved only if the owner of everything that someone gains, or gets a new or higher share of, has confirmed it. The one exception is something that's just being added, which is open to those who see its place (4).
- Confirming a proposal takes the digest of your own preview, and counts only while your preview still has that digest. Asking for a share counts as confirming it. Any other write counts as confirmed by its caller alone (4, 5).

These hold for previews:
- A decider's preview lists every change in access to what they can see, and no other. Anyone else's does the same for what they own. That covers members and links, on both items and comments (5, 7).
- Only a decider's preview has steps, and only ones whose ends they can see (7).
- Each share that a merge creates or raises is in the preview of its item's owner. It's in anyone else's only if they're a decider who can see that item (4, 7).
- The `incoming_shares` in the target's owner's preview counts every other member's share of what passes to them, under the right member and role, and counts nothing else. Its order is only tested (5).
- Nobody but the target's owner gets `arriving` or `incoming_shares` (7).
- A proposal shows its requester the whole request, and shows nobody else a merge's lists of whom to keep and what to leave.

These hold for merges and moves:
- Before a merge is saved, each star on an item that's merged away is copied to the item that it becomes (1).
- If no folder had two names that clash before a merge, none has afterward. It's only tested that names which differ in case alone do clash (2).
- A move changes only its item's parent. Every file, folder, comment, share and link is otherwise as it was, and it puts no folder inside itself. It's only tested that stars stay, and that no other write puts a folder inside itself (1, 3).

These hold for feeds and locks:
- A change gives each member a feed entry for every item and comment that now looks different to them, and for no other. It says what an item was merged into only if they can see that. Entries for stars and proposals are only tested (6).
- A write asks to lock the trees that it changes before it loads them, in the same transaction. So does adding a star. A new top folder asks to lock a member's list of them instead.

### What the proofs leave out

- They don't cover the SQL, or the code that turns its rows into a catalog and a change back into rows. Nor do they show that a request loaded all that its change affects.
- They don't cover most of the routes' own work, which is to use the proved code for the right member and send what that gives. For instance, it isn't proved that a merge's route saves the merge that the proofs are about, or finds the right deciders, or that `GET /open/:token` shows the right file.
- They don't show that a request which should succeed does, or that it ends at all. A route that refused everything would pass.
- They don't show that different previews have different digests, or that a confirmation is voided when a share that it covers is set or ended.

### What's checked on every call

- A merge may only merge an item into one that stays and has the same content. Given that check, it's proved that every file's content is still there, that every link opens the same content, and that every comment follows its item (1).
- No merge is previewed or applied unless each kept member keeps every role, with an owner counting as an editor. Each item in `leave_ids` also has to be just as it was, with the same shares and the same role for every member and link. It's proved that a merge which passes the check does both. The check also goes through all that's in a left folder, but finding those is only tested (8, 9).
- The database refuses two names that clash in one folder, whichever route writes them (2).

### What's only tested

Many of these tests play generated *histories*, which have up to 96 steps and every kind of write to the catalog.

- A plain model has to agree on which items pair, fold, are renamed, can be left and stay, and on which shares are made. The folders above a left item have to be untouched, and so do the stars on what stays (9).
- Each step of a history has to be accepted just when the rules allow it, and the rows that it saves are compared with a plain model. No step may leave a folder inside itself (3).
- A move in a history has to get the very reply that's given above, apart from the 400, `not_a_folder` and `over_quota`, which have plain tests. It has to leave the stars alone, and every row of the catalog if it's refused (1, 10).
- Histories check the rest of each preview, including `arriving`, and change things between one confirmation and the next. When a proposal is applied, what each owner who was needed last confirmed is compared with what was saved. No share may be made that was set or ended since its item's owner confirmed, even one that didn't exist yet (4, 5).
- Tests hold a tree's lock against each kind of write. They race merges and moves with each other and with other writes, and cut them off with crashes and network faults (3, 5, 10).
- In each history, a copy that's built from a member's feed alone has to have just what they may see. In feeds of drawn shapes, a page from any position and with any limit has to be just that part of the whole (6).
- Every read but the preview has to stay the same while others do generated things that are hidden from its reader. Three scenes are played with and without a secret, and compare previews and writes too. The target's owner has to get the same steps whatever the hidden files are. One scene checks that hidden items that are left, and members who gain nothing, change nothing that they're shown (6, 7).
- Work on a whole tree has to read each row only a few times, even when Postgres's statistics are lopsided.
- The feed, shares and stars have to be readable to their ends when they reach into many of the deepest trees (6).

### What isn't hidden

A step tells something of the hidden folders around its ends, and an open merge lets a folder's owner test guesses about the other side. Ids, quotas, a lapsed proposal, a short page and the time that a reply takes also tell a little. NOTES.md has the details, under the same heading.

## Limits and speed

A top folder holds 50,000 items, comments, shares and links in all. An item can have 100 shares and links, counting those of the folders above it. A member can have 1,000 top folders and 100 open proposals. Feeds and closed proposals are never trimmed.

The largest merge (slow/largest.sh: 49,800 files, which 100 members lose and 100 gain) takes 3 to 6 s to preview and 5 to 10 s to apply, in 700 MB. Keeping 100 members and leaving 1,000 items takes about as long. If all 100 have starred every file, it takes 100 s. Other writes to those two trees wait for it, and other requests on its core can wait for a few seconds. Each waiting write holds one of the database's connections, so if there are more than about a dozen, everyone's requests wait too.

The largest move (a folder of as many files, which 100 members lose and 100 gain) takes 3 to 4 s, and other writes to its tree wait for it. A move loads what's in the item, and not what's in the destination.

Ending a share searches its whole tree for the member's links, which takes about 0.2 s in the largest. It takes up to about 3 s if the item or the linked files, with the folders above them, are most of that tree.
