// Who is calling. The admin adds members and hands out their tokens, and has no folders.
import error
import json { Json }
import keys
import sql { Row }
import server/auth
import server/db { Page, Tx }
import server/http { Created, SignedIn, Staff }
import server/owned
import server/row
import server/tables
import server/verbs { Verbs }
import ./ids { Added, MemberId }

pub fn add_routes(edit router: http.Router<Text>) {
  router.change("POST /members", add_member)
  router.query("GET /members", list_members)

  // A token is never stored, so a retry can't be sent the same one. It gets a new one.
  router.change("POST /members/:id/token", replace_token, key: :ignored)
}

type Accounts {}
Accounts is tables.Shared { name = "account" }

const member_rank = 0
pub const admin_rank = 1

data TokenOwner is Row { id: Int }

// The admin's token is a setting. Every other is stored, as its hash.
pub fn sign_in(request: http.SignInRequest, admin_token: keys.Key) -> auth.SignIn<Text> {
  proof = auth.verify_key("ADMIN_TOKEN", request.bearer(), admin_token) catch e {
    return auth.key_unavailable(e)
  }

  if proof is not none {
    return auth.by_proof_lookup(proof, _ => :found("admin", admin_rank))
  }

  auth.by_hash(request.bearer(), hash => {
    owner = Accounts.whole().find_by_token<TokenOwner>("token_hash", hash) else return :unknown
    :found("{owner.id}", member_rank)
  })
}

// A caller who is signed in, and isn't the admin.
pub check Member { pub readonly id: MemberId }

data NoInputs {}

pub Member is verbs.Caller<Text> {
  checks = ["member"]

  fn admit(take by: SignedIn<Text>, _given: NoInputs, edit _tx: Tx) -> Member {
    if by.role != member_rank { fail error.forbidden("The admin has no folders.") }
    Member { id: MemberId(by.id.to_int() else panic("a member signs in by their number")) }
  }
}

// Reads a list's `after` and `limit` from the query string.
pub type Paging = owned.Wanted<500>

type MemberName = Text where 1 <= it.char_count() <= 100
data NewMember is Json { name: MemberName }

fn add_member(_: Staff<Text>, edit tx: Tx, new: NewMember) -> Created<Added<MemberId>> {
  id = tx.execute_one<MemberId>(
    "insert into {Accounts.rows()} (name) values ({new.name}) returning id"
  )
  Created(Added { id: row.required(id) })
}

data Colleague is Json, Row { id: MemberId, name: Text }

fn list_members(_: SignedIn<Text>, edit tx: Tx, paging: Paging) -> Page<Colleague> {
  tx.page<Colleague>(Accounts.rows(), "id", paging.page())
}

// Has a member's requests take turns, so that two can't both take the last of a quota.
pub fn lock(edit tx: Tx, id: MemberId) { _ = tx.find_for_update<Colleague>(Accounts.rows(), id) }

pub fn exists(edit tx: Tx, id: MemberId) -> Bool {
  tx.find<Colleague>(Accounts.rows(), id) is not none
}

// The member's last token stops working.
fn replace_token(_: Staff<Text>, edit tx: Tx, id: MemberId) -> http.Response {
  token = auth.new_token()
  tx.must_change("update {Accounts.rows()} set token_hash = {token.hash} where id = {id}")
  http.json_with_token(201, "token", token)
}
