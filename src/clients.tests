// People who call the server in a test. Where a call has two forms, the one that begins with `try_`
// returns the reply, and the other expects it to succeed.
import json
import server/scenarios { Reply, TestClient, anonymous, as_user }

// ## Members

pub const admin_token: Str = "the admin's token for tests"

fn with_token(name: Str, token: Str) -> TestClient {
  as_user(name).with_header("authorization", "Bearer {token}")
}

pub fn admin() -> TestClient { with_token("admin", admin_token) }

pub data Person { id: Int, http: TestClient }

pub fn join(name: Str) -> Person {
  id = admin().post("/members", json.object().put("name", name).finish()).int_at("id")
  Person { id, http: with_token(name, admin().post("/members/{id}/token", "").text_at("token")) }
}

// The same person, sending each request under this idempotency key.
pub fn Person.with_key(self, key: Str) -> Person {
  Person { ..self, http: @http.with_header("idempotency-key", key) }
}

// ## Replies and lists

pub fn Person.get(self, path: Str) -> Reply { @http.get(path) }

// The status, with a 409's code.
pub fn verdict(reply: Reply) -> Text {
  if reply.status() == 409 { "409 {reply.text_at("code")}" } else { "{reply.status()}" }
}

// Each entry's JSON.
pub fn list_at(reply: Reply, path: Str) -> List<Text> {
  List.filled_by(reply.int_at("{path}.size"), i => reply.json_at("{path}.{i}"))
}

pub fn ids_in(page: Reply, list: Str = "items") -> List<Int> {
  List.filled_by(page.int_at("{list}.size"), i => page.int_at("{list}.{i}.id"))
}

// Follows a list's `next` to its end.
pub fn Person.pages(self, path: Str, limit: Int) -> List<Reply> {
  var pages = List<Reply>(), after = ""
  loop {
    page = @get("{path}?limit={limit}&after={after}")
    pages.push(page)
    after = json.parse(page.body).at("next").opt_text() else return pages
  }
}

// ## Files and folders

pub fn Person.try_folder(self, parent_id: Int?, name: Str) -> Reply {
  body = json.object().put("parent_id", parent_id).put("name", name).finish()
  @http.post("/folders", body)
}

pub fn Person.folder(self, parent_id: Int?, name: Str) -> Int {
  @try_folder(parent_id, name).int_at("id")
}

pub fn Person.try_file(self, parent_id: Int, name: Str, content_id: Str) -> Reply {
  body = json.object().put("parent_id", parent_id).put("name", name).put("content_id", content_id)
  @http.post("/files", body.finish())
}

pub fn Person.file(self, parent_id: Int, name: Str, content_id: Str) -> Int {
  @try_file(parent_id, name, content_id).int_at("id")
}

pub fn Person.rename(self, item_id: Int, name: Str) -> Reply {
  @http.put("/items/{item_id}/name", json.object().put("name", name).finish())
}

pub fn Person.replace(self, file_id: Int, from: Str, to: Str) -> Reply {
  body = json.object().put("content_id", to).put("replaces", from)
  @http.put("/items/{file_id}/content", body.finish())
}

pub fn Person.move(self, item_id: Int, parent_id: Int) -> Reply {
  @http.put("/items/{item_id}/parent", json.object().put("parent_id", parent_id).finish())
}

pub fn Person.delete(self, item_id: Int) -> Reply { @http.delete("/items/{item_id}") }

pub fn Person.names_in(self, folder_id: Int) -> List<Text> {
  page = @get("/items/{folder_id}/children")
  List.filled_by(page.int_at("items.size"), i => page.text_at("items.{i}.name")).sorted()
}

// ## Comments, stars and links

pub fn Person.try_comment(self, item_id: Int, text: Str) -> Reply {
  @http.post("/items/{item_id}/comments", json.object().put("text", text).finish())
}

pub fn Person.comment(self, item_id: Int, text: Str) -> Int {
  @try_comment(item_id, text).int_at("id")
}

pub fn Person.delete_comment(self, comment_id: Int) -> Reply {
  @http.delete("/comments/{comment_id}")
}

pub fn Person.try_star(self, item_id: Int) -> Reply { @http.put("/items/{item_id}/star", "") }

pub fn Person.star(self, item_id: Int) { expect @try_star(item_id).status() == 204 }

pub fn Person.unstar(self, item_id: Int) -> Reply { @http.delete("/items/{item_id}/star") }

pub fn Person.try_link(self, file_id: Int) -> Reply { @http.post("/items/{file_id}/links", "") }

// Returns the link's token.
pub fn Person.link(self, file_id: Int) -> Text { @try_link(file_id).text_at("token") }

pub fn Person.end_link(self, link_id: Int) -> Reply { @http.delete("/links/{link_id}") }

pub fn open_link(token: Str) -> Reply { anonymous().get("/open/{token}") }

// ## Shares

pub fn Person.share(self, item_id: Int, other: Person, role: Str) -> Reply {
  body = json.object().put("member_id", other.id).put("role", role).finish()
  @http.post("/items/{item_id}/shares", body)
}

pub fn Person.end_share(self, item_id: Int, other: Person) -> Reply {
  @http.delete("/items/{item_id}/shares/{other.id}")
}

pub fn Person.role_on(self, item_id: Int) -> Text {
  reply = @get("/items/{item_id}")
  if reply.status() == 404 { "no_access" } else { reply.text_at("role") }
}

// ## Merges and other proposals

pub fn Person.try_merge(
  self,
  source_id: Int,
  target_id: Int,
  keep: [Int] = [],
  leave: [Int] = [],
) -> Reply {
  var body = json.object().put("source_id", source_id).put("target_id", target_id)
  if not keep.is_empty() { body = body.put("keep_member_ids", keep) }
  if not leave.is_empty() { body = body.put("leave_ids", leave) }
  @http.post("/merges", body.finish())
}

pub fn Person.merge(
  self,
  source_id: Int,
  target_id: Int,
  keep: [Int] = [],
  leave: [Int] = [],
) -> Int {
  @try_merge(source_id, target_id, keep, leave).int_at("id")
}

pub fn Person.preview(self, proposal_id: Int) -> Reply { @get("/proposals/{proposal_id}/preview") }

pub fn Person.digest(self, proposal_id: Int) -> Text { @preview(proposal_id).text_at("digest") }

pub fn Person.confirm_digest(self, proposal_id: Int, digest: Str) -> Reply {
  @http.post("/proposals/{proposal_id}/confirm", json.object().put("digest", digest).finish())
}

// Reads the preview, and confirms it.
pub fn Person.confirm(self, proposal_id: Int) -> Reply {
  @confirm_digest(proposal_id, @digest(proposal_id))
}

pub fn Person.decline(self, proposal_id: Int) -> Reply {
  @http.post("/proposals/{proposal_id}/decline", "")
}

// ## The feed

// The position at the end of a feed that fits in one page.
pub fn Person.feed_end(self) -> Int { @get("/changes").int_at("next") }

pub fn Person.feed_after(self, position: Int) -> Reply { @get("/changes?after={position}") }

// Each entry's JSON.
pub fn Person.news_since(self, position: Int) -> List<Text> {
  list_at(@feed_after(position), "changes")
}

// The rest of their feed. Each page is a list of its entries' JSON.
pub fn Person.feed_pages(self, after: Int, limit: Int?) -> List<List<Text>> {
  var pages = List<List<Text>>(), position = after
  loop {
    reply = @get("/changes?after={position}{limit.map(n => "&limit={n}") else ""}")
    page = json.parse(reply.body)
    pages.push(page.at("changes").items().map(entry => entry.json()))
    position = page.at("next").int()
    if not page.at("has_more").bool() { return pages }
  }
}
