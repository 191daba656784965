// The tables.
import server/db
import server/idempotency_sql

pub type Migrations {}

// At startup the server runs any of these that it hasn't run before. To change a table, add a step
// at the end, and never edit one that has run.
pub Migrations is db.Schema {
  steps = [
    db.app_id("1757249974547c1e"),
    idempotency_sql.create_table,
    db.step(
      "create_account",
      """
        create table account (
          id bigserial primary key,
          name text not null,
          token_hash bytea unique)
        """,
    ),
    db.step(
      "create_node",
      """
        create sequence node_ids;
        create table node (
          id bigint primary key,
          parent_id bigint references node,
          owner_id bigint not null references account,
          kind text not null check (kind in ('folder', 'file', 'comment')),
          name text,
          name_key text,
          content_id text,
          constraint names_differ unique (parent_id, name_key),
          constraint only_folders_on_top check (parent_id is not null or kind = 'folder'),
          constraint items_have_names check (
            (name is null) = (kind = 'comment') and (name_key is null) = (name is null)),
          constraint files_have_content check ((content_id is not null) = (kind = 'file')));
        create index node_by_parent on node (parent_id, id);
        create index top_folder_by_owner on node (owner_id, id) where parent_id is null
        """,
    ),
    db.step(
      "create_comment_text",
      """
        create table comment_text (
          id bigint primary key references node on delete cascade,
          text text not null,
          created_at timestamptz not null default now())
        """,
    ),
    db.step(
      "create_feed",
      """
        create table feed (
          member_id bigint primary key references account,
          position bigint not null);
        create table feed_batch (
          member_id bigint not null references account,
          position bigint not null,
          notices text not null,
          primary key (member_id, position))
        """,
    ),
    db.step(
      "create_share",
      """
        create table share (
          node_id bigint not null references node,
          member_id bigint not null references account,
          role text not null check (role in ('viewer', 'editor')),
          primary key (node_id, member_id));
        create index share_by_member on share (member_id, node_id)
        """,
    ),
    db.step(
      "create_proposal",
      """
        create table proposal (
          id bigserial primary key,
          requester_id bigint not null references account,
          request text not null,
          status text not null check (status in ('open', 'applied', 'declined')));
        create index open_proposal_by_requester on proposal (requester_id) where status = 'open';
        create table party (
          proposal_id bigint not null references proposal,
          member_id bigint not null references account,
          digest text,
          primary key (proposal_id, member_id));
        create index party_by_member on party (member_id, proposal_id)
        """,
    ),
    db.step(
      "create_link",
      """
        create sequence link_ids;
        create table link (
          id bigint primary key,
          file_id bigint not null references node,
          creator_id bigint not null references account);
        create index link_by_file on link (file_id);
        create table link_token (
          id bigint primary key references link on delete cascade,
          hash bytea not null unique)
        """,
    ),
    db.step(
      "create_star",
      """
        create table star (
          member_id bigint not null references account,
          node_id bigint not null references node on delete cascade,
          primary key (member_id, node_id));
        create index star_by_node on star (node_id)
        """,
    ),
    db.step(
      "create_tree",
      """
        create table tree (
          id bigint primary key references node on delete cascade,
          size bigint not null check (size > 0))
        """,
    ),
    db.step(
      "create_share_decision",
      """
        create sequence turns;
        create table share_decision (
          node_id bigint not null references node on delete cascade,
          member_id bigint not null references account,
          turn bigint not null,
          primary key (node_id, member_id));
        alter table party add column turn bigint not null default 0
        """,
    ),
    db.step(
      "add_turns_by_owner",
      `alter table share_decision add column turns_by_owner jsonb not null default '{}'`,
    ),
  ]
}
