// Which lists come in pages, and how large a page may be.
import server/scenarios
import ../cast { Cast, gather }
import ../main { with_server }
import ../steps { all_pages, ids_in, log_in, open_studio }

test "a child's friends and the languages come whole, whatever the limit" with scenarios {
  with_server(() => {
    Cast { a, b, c, .. } = gather()
    expect ids_in(a.app.get("/friends?limit=1"), "friends") == [copy b.id, copy c.id]
    languages = a.app.get("/languages?limit=1")
    expect ["en", "fr", "yo"].map(id => languages.text_at("languages.{id}.name"))
      == ["English", "français", "Yorùbá"]
  })
}

test "a guardian's children and the admin's guardians come whole, whatever the limit"
    with scenarios {
  with_server(() => {
    Cast { b, d, .. } = gather()
    expect ids_in(b.guardian.get("/children?limit=1"), "children") == [copy b.id, copy d.id]
    expect log_in("admin").get("/guardians?limit=1").int_at("guardians.size") == 4
  })
}

test "a page's limit is from 1 to 100" with scenarios {
  with_server(() => {
    Cast { a, .. } = gather()
    expect [0, 1, 100, 101].map(limit => a.page("/feed?limit={limit}").status())
      == [400, 200, 200, 400]
  })
}

test "an editor reads the entries a page at a time, in the order of their ids" with scenarios {
  with_server(() => {
    editor = open_studio()
    pages = all_pages("/entries?limit=10", path => editor.get(path))
    expect pages.map(page => page.int_at("entries.size")) == [10, 7]
    ids = pages.flat_map(page => ids_in(page, "entries"))
    expect ids.is_sorted() and ids.first() == "and" and ids.last() == "you-are"
  })
}
