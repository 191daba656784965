// That no reply tells a member of what's hidden from them.
import keys
import server/access_test { Customer }
import server/scenarios
import server/two_worlds
import ../clients { join, open_link }
import ./setup { add_docs_and_art, draft_and_final, requests_shown, with_server }

with scenarios
with Keys, keys.KeyChecks = setup.fake_keys()

// ## Between teams

fn set_up_team(name: Str) -> Customer {
  (owner, colleague) = (join(name), join("{name} colleague"))
  (source, target) = (owner.folder(none, "{name} draft"), owner.folder(none, "{name} final"))
  file = owner.file(source, "{name}.txt", "{name} content")
  _ = owner.share(source, colleague, "editor")
  _ = owner.replace(file, from: "{name} content", to: "{name} newer")
  _ = colleague.share(colleague.folder(none, "{name} notes"), owner, "viewer")
  _ = owner.comment(file, "{name} comment")
  _ = owner.move(owner.folder(owner.folder(source, "{name} outer"), "{name} inner"), source)
  _ = open_link(owner.link(file))
  owner.star(file)
  _ = owner.preview(owner.merge(source, target, keep: [colleague.id], leave: [
    file,
    owner.folder(source, "{name} old"),
  ]))
  Customer { people: [owner.http, colleague.http] }
}

// This finds each route by itself, including any that's added later.
test "each route keeps teams apart" {
  set_time_limit(10m)
  access_test.run(with_server, set_up_team, [
    :shared_reply("GET /members"),
    :untested("POST /members/:id/token"),  // Only the admin can call it.
    :shared_input("GET /open/:token", "token"),
    :shared_input("POST /items/:id/shares", "member_id"),
    :shared_input("DELETE /items/:id/shares/:member_id", "member_id"),
    :shared_input("POST /merges", ""),  // A list's entries have no name. Any member can be kept.
    :grants_access("POST /items/:id/shares"),
  ])
}

// ## Inside a team

test "a member can't tell whether an item that they once starred still exists" {
  set_time_limit(5m)
  two_worlds.run(with_server, worlds => {
    (ann, bo) = (join("ann"), join("bo"))
    tops = ["First", "Second", "Third", "Fourth"].map(name => ann.folder(none, name))
    for top in tops {
      _ = ann.share(top, bo, "viewer")
      bo.star(top)
    }

    // This gives Bo a proposal's id and a digest to try.
    _ = ann.confirm_digest(ann.merge(tops[1], tops[2]), "0".repeat(64))
    for top in [tops[0], tops[3]] { _ = ann.end_share(top, bo) }
    _ = worlds.secretly(owner: ann.http, outsiders: [bo.http], () => {
      _ = ann.delete(tops[0])
      ann.delete(tops[3])
    })

    _ = (bo.move(tops[0], tops[1]), bo.move(tops[1], tops[3]))
    worlds.also_get(["/starred?limit=1", "/starred?limit=2"])
  })
}

test "a colleague who's asked about a merge can't tell what else it has in it" {
  set_time_limit(5m)
  two_worlds.run(with_server, worlds => {
    (ann, bo, source, target) = draft_and_final()
    cy = join("cy")
    _ = ann.share(source, cy, "editor")
    (own, hidden) = (cy.file(source, "cy.txt", "c1"), ann.file(source, "ann.txt", "c2"))
    _ = (bo.file(target, "bo.txt", "c3"), ann.end_share(source, cy))
    id = ann.merge(source, target)
    _ = ann.confirm(id)

    // In one world, Ann's file folds into Bo's, and has a star and another name.
    _ = worlds.secretly(owner: ann.http, outsiders: [cy.http], () => {
      ann.star(hidden)
      _ = ann.replace(hidden, from: "c2", to: "c3")
      ann.rename(hidden, "secret.txt")
    })

    _ = (ann.confirm(id), cy.move(own, hidden), cy.move(hidden, target))
    expect cy.confirm(id).text_at("status") == "open" and cy.role_on(own) == "owner"
  })
}

test "the target's owner can't tell what arrives, but only how much" {
  set_time_limit(5m)
  two_worlds.run(
    with_server,
    worlds => {
      (ann, bo, source, target) = draft_and_final()
      plan = add_docs_and_art(ann, bo, source, target)
      id = ann.merge(source, target)

      // In one world a file clashes and has a comment. In the other, the comment is on the folder.
      _ = worlds.secretly_either(
        owner: ann.http,
        outsiders: [bo.http],
        () => ann.try_comment(plan, "Too long"),
        () => {
          _ = ann.rename(plan, "secret.txt")
          ann.try_comment(source, "Secret")
        },
      )

      expect ann.confirm(id).text_at("status") == "open" and bo.preview(id).status() == 200
      _ = bo.replace(plan, from: "c1", to: "c4")
    },
    except: ["POST /proposals/:id/confirm"],
  )  // His confirmation applies it, and then it's all his to see.
}

test "the target's owner can't tell whom a merge keeps in vain, or what it leaves" {
  with_server(() => {
    (ann, bo, source, target) = draft_and_final()
    (cy, _) = (join("cy"), bo.folder(target, "Docs"))
    (_, docs) = (ann.file(source, "a", "c1"), ann.folder(source, "Docs"))
    plain = ann.merge(source, target)
    _ = ann.confirm(plain)
    seen = (bo.preview(plain).body, requests_shown(bo, plain))

    leave = [ann.file(docs, "secret.txt", "c2"), ann.folder(source, "Secret")]
    id = ann.merge(source, target, keep: [ann.id, cy.id], leave: leave)
    _ = ann.confirm(id)
    expect (bo.preview(id).body, requests_shown(bo, id)) == seen
  })
}

test "the number in a new name doesn't tell the target's owner of a hidden file's name" {
  hidden_name = each("plan (2).txt", "other.txt")
  with_server(() => {
    (ann, bo, source, target) = draft_and_final()
    cy = join("cy")
    _ = ann.share(source, cy, "editor")
    (plan, _) = (ann.file(source, "plan.txt", "c1"), bo.file(target, "plan.txt", "c2"))
    _ = (ann.share(plan, bo, "viewer"), cy.file(source, hidden_name, "c3"))
    id = ann.merge(source, target)
    _ = ann.confirm(id)

    expect bo.preview(id).json_at("steps")
      == `[{"action":"rename","id":3,"name":"plan.txt","into_id":2}]`
    expect ann.preview(id).text_at("steps.1.new_name")
      == if hidden_name == "other.txt" { "plan (2).txt" } else { "plan (3).txt" }
  })
}
