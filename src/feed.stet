// Each member's notices, in order. A position counts that member's notices alone, so it tells them
// nothing of anyone else's.
import json
import sql { Row }
import server/db { Tx }
import server/tables
import ./ids { MemberId }
import ./notices { Notice, Notices }

// Two transactions that add to one feed both lock its row here, so positions are committed in
// order, and a reader can't pass one that has yet to appear.
type Feeds {}
Feeds is tables.Shared { name = "feed" }
data Feed is Row { member_id: MemberId, position: Int }

// A large merge has millions of notices, so a row holds many. Its position is that of the last.
type Batches {}
Batches is tables.Shared { name = "feed_batch" }
data Batch is Row { member_id: MemberId, position: Int, notices: json.AsText<List<Notice>> }

const batch_size = 250

// With no limit, a page ends where a batch does. This is at least a batch, so it makes progress.
const page_size = 2 * batch_size

pub type Limit = Int where 1 <= it <= 500

// It locks the members' feeds, so a transaction should call it once, at its end.
pub fn publish(edit tx: Tx, news: Notices) {
  if news.is_empty() { return }
  member_ids = news.keys().sorted_by(id => Int(id))
  growth = member_ids.map(member_id => Feed { member_id, position: news[member_id].size })
  _ = tx.insert_all(
    Feeds.rows(),
    growth,
    "(member_id) do update set position = feed.position + excluded.position",
  )

  var batches = List<Batch>()
  for grown in tx.all<Feed>("select * from {Feeds.rows()} where member_id = any({member_ids})") {
    member_id = grown.member_id
    var position = grown.position - news[member_id].size
    for chunk in news[member_id].chunks(batch_size) {
      position += chunk.size
      batches.push(Batch { member_id, position, notices: json.AsText(copy chunk) })
    }
  }

  // A thousand at a time, so that other requests get their turns.
  for some_batches in batches.chunks(1_000) { _ = tx.insert_all(Batches.rows(), some_batches) }
}

pub fn tell(edit tx: Tx, member_ids: [MemberId], notice: Notice) {
  var news = Notices()
  for member_id in member_ids { news[member_id] = [notice] }
  publish(edit tx, news)
}

// `notices` are the next ones after the position that was asked for, and `end` is the feed's last.
pub data Unread { notices: List<Notice>, end: Int }

// Returns none for a position that the feed hasn't reached.
pub fn read_after(edit tx: Tx, member_id: MemberId, after: Size, limit: Limit?) -> Unread? {
  end = tx.one<Int>("select position from {Feeds.rows()} where member_id = {member_id}") else 0
  if after > end { return none }

  // A limit may fall partway through a batch, whose position is then further on.
  reach = if limit is some(most) { most + batch_size - 1 } else { page_size }
  batches = tx.all<Batch>("""
    select * from {Batches.rows()}
    where member_id = {member_id} and position > {after} and position <= {after + reach}
    order by position
    """)

  // The last page may have ended partway through the first of these.
  var notices =
    batches.flat_map(batch => copy batch.notices.value.last_items(batch.position - after))
  if limit is some(most) { notices.truncate(most) }
  Unread { notices, end }
}
