// A file syncing catalog that can pour one folder into another. Any number of copies of this server
// can share the database. NOTES.md has the rules that must always hold.

import cores
import keys
import settings
import system
import server/config
import server/db { Db }
import server/http
import ./accounts
import ./catalog { Catalog }
import ./comments
import ./database
import ./items
import ./links
import ./merges
import ./proposals
import ./sharing
import ./stars
import ./storage
import ./sync

// A route only saves a change to what it loaded in the same transaction, after it had locked the
// trees of those very nodes. A new top folder has no tree yet, so it locks its owner's list of
// them.
claim before storage.save(_, approved, _) inside db.change {
  was_loaded_under_lock(approved.review.change.before)
    or (approved.review.change.before.nodes.is_empty() and storage.lock_top_folders returned _)
}

spec fn was_loaded_under_lock(before: Catalog) -> Bool {
  last storage.lock(_, locked_ids) returned _ and after storage.lock(_, _) returned _ {
    (any storage.load(_, node_ids) returned loaded {
      node_ids == locked_ids and identical(loaded, before)
    })
      or (any storage.load_trees(_, node_ids) returned loaded {
        node_ids == locked_ids and identical(loaded, before)
      })
      or (any storage.load_to_move(_, id, parent_id) returned loaded {
        locked_ids == [id, parent_id] and identical(loaded, before)
      })
      or any storage.load_to_unshare(_, id, _, _) returned loaded {
        locked_ids == [id] and identical(loaded, before)
      }
  }
}

// These two have their own claims about who counts as having confirmed.
claim never uses storage.save except [storage.save_for, proposals.confirm_draft]

// Asking directly only counts as the confirmation of the member who's calling.
claim before storage.save_for(_, member_id, _) inside db.change {
  any accounts.Member.admit(_, _, _) returned me { me.id == member_id }
}

// Saving deletes an item that's merged away with its stars, so no route does that until they've
// been carried over.
claim before storage.save(_, approved, _) inside db.change {
  approved.review.change.heirs.by_item.is_empty()
    or any stars.carry_over(_, change) returned _ { identical(change, approved.review.change) }
}

// Stars take the same locks, so none can be added between a merge's look at them and its commit.
claim before stars.carry_over(_, change) inside db.change { was_loaded_under_lock(change.before) }

claim before stars.save_one(_, star) inside db.change {
  last storage.lock(_, locked_ids) returned _ and locked_ids.has(star.node_id)
}

claim never uses stars.save_all except [stars.carry_over, stars.save_one]

fn add_routes(edit router: http.Router<Text>) {
  accounts.add_routes(edit router)
  items.add_routes(edit router)
  comments.add_routes(edit router)
  sync.add_routes(edit router)
  proposals.add_routes(edit router)
  sharing.add_routes(edit router)
  links.add_routes(edit router)
  stars.add_routes(edit router)
  merges.add_routes(edit router)
  router.health("/healthz", () => true)
}

// HOSTS lists the names that the server answers to, and DATABASE_URL names the database.
fn main() {
  system.private_file_modes()  // so that this machine's other users can't read what it saves
  host = settings.host("HOST") else "127.0.0.1"
  port = settings.port("PORT") else 8080
  admin_token = Keys.get("ADMIN_TOKEN") else fail config.invalid("ADMIN_TOKEN", "it isn't set")
  if not keys.has_min_size(admin_token, 16) {
    fail config.invalid("ADMIN_TOKEN", "it's under 16 bytes, so it could be guessed")
  }

  // The body has room for the longest comment, and the CPU time for a walk up the deepest tree.
  http_config = http.Config { max_body: 131_072, staff_role: accounts.admin_rank, cpu: 5s }

  // Check the settings first, since a migration can't be undone.
  http_config.validate(host)

  // Writes take turns by locking their trees. Were transactions serializable instead, a large merge
  // would conflict with its members' small writes elsewhere, and lose to them every time.
  var opened = db.open_from_settings(db.all_read_committed())

  // The largest merge is worked out in a few seconds between two statements. This is also how long
  // a transaction whose connection has gone silent keeps its locks.
  opened.idle_transaction_timeout = 30s
  opened.migrate<database.Migrations>()

  // Up to four cores serve requests. They share what's created above, and the database's
  // connections.
  cores.each(config.core_count(port), _ => {
    with Db = opened {
      http.serve(
        host,
        port,
        http_config,
        request => accounts.sign_in(request, admin_token),
        http.json_errors,
        add_routes,
      )
    }
  })
}
