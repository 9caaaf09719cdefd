// Adding and finding titles, and those that have ceased.
import keys { KeyChecks }
import server/scenarios { anonymous }
import /src/main { fake_keys, with_server }
import ./helpers/clients { add_assistant, librarian }
import ./helpers/readings { claim_states, claimed, ints_at, issue_list }
import ./helpers/requests { acta, cease, check_in, send_for }
import ./helpers/set_ups { with_monthly }

with scenarios
with Keys, KeyChecks = fake_keys()

test "only librarians add titles" {
  with_server(() => {
    expect anonymous().post("/titles", acta).status() == 401
    expect add_assistant().post("/titles", acta).status() == 403
    expect librarian().post("/titles", acta).text_at("name") == "Acta Sahelica"
    expect librarian().post("/titles", acta.replace("90", "0")).status() == 400
  })
}

test "an assistant finds a title by name or ISSN, until their token is revoked" {
  with_server(() => {
    awa = add_assistant()
    _ = librarian().post("/titles", acta)
    _ = librarian().post("/titles", acta.replace(`"Acta Sahelica"`, `"Nature","issn":"0028-0836"`))
    expect awa.get("/titles").int_at("items.size") == 2
    expect awa.get("/titles?name=sahel").int_at("items.size") == 1
    expect awa.get("/titles?issn=0028-0836").text_at("items.0.name") == "Nature"
    expect librarian().delete("/accounts/2/token").status() == 204
    expect awa.get("/titles").status() == 401
  })
}

test "a search takes % and _ as they are, ignores case, and refuses a mistyped ISSN" {
  with_server(() => {
    for name in ["100% Sahel", "1000 Sahel", "A_B", "AxB"] {
      expect librarian().post("/titles", acta.replace("Acta Sahelica", name)).status() == 201
    }

    for (name, found) in [("100%25", [1]), ("a_b", [3]), ("SAHEL", [1, 2])] {
      expect ints_at(librarian().get("/titles?name={name}"), "items.*.id") == found
    }

    expect librarian().get("/titles?issn=0028-0837").status() == 400
  })
}

test "a title can be entered as having ceased" {
  with_server(() => {
    ceased = acta.replace("90", `90,"ceased_on":"2026-06-30"`)
    expect librarian().post("/titles", ceased).text_at("ceased_on") == "2026-06-30"
    expect librarian().post("/titles", ceased.replace("2026", "0226")).status() == 400
  })
}

test "nothing is predicted after a title has ceased, but what has come is kept" {
  with_monthly(() => {
    _ = (check_in([5]), send_for(3))
    cease("2027-02-01")
    expect ints_at(issue_list(), "items.*.number") == [1, 2, 5]
    expect claim_states() == "1 draft, 2 draft, 3 withdrawn, 4 withdrawn"
    expect librarian().patch("/titles/1", `{"name":"Acta"}`).text_at("ceased_on") == "2027-02-01"

    cease(none)
    expect issue_list().int_at("items.size") == 12 and claimed("sent") == [3]
  })
}
