// What the lists make of their query strings.
import keys
import url
import server/scenarios { anonymous }
import ./scenes { Pair, Person, Trio, bad_field_in, look_up, with_server }

with scenarios
with keys.Keys, KeyChecks = scenes.fake_keys()

test "a list refuses a filter that it doesn't have, once the caller is signed in" {
  with_server(() => {
    Trio { rossi, .. } = Trio()
    for (target, field) in [
      ("/plants?safety=lost", "safety"),
      ("/lines?safty=at_risk", "safty"),
      ("/lines?safety=lost&name=", "name"),
      ("/requests?replaces_id=2", "replaces_id"),
      ("/members?household_id=1", "household_id"),
      ("/households?has_room=true", "has_room"),
    ] {
      expect bad_field_in(rossi.client.get(target)) == field
      expect anonymous().get(target).status() == 401
    }

    expect anonymous().get("/healthz?x=1").status() == 200
  })
}

// Every filter of each list, with a value that it accepts.
table Listing | filters: Str {
  households  | ""
  members     | ""
  plants      | "household_id=1&line_id=1&parent_id=1&status=dead&can_spare=false"
  requests    | "giver_id=2&asker_id=1&plant_id=1&status=asked"
  lines       | "safety=at_risk&has_clash=false&has_rescuers=true"
}

// Gives each list more than one item, and returns a member.
fn fill_the_lists() -> Person {
  Trio { rossi, galli, a, .. } = Trio()
  _ = (rossi.ask(a), galli.ask(a), galli.grow("acquired"))
  rossi
}

// The names that a route uses, or none unless it's a paged list. A new list fails these tests until
// it's in the table.
fn names_used_by(path: Str) -> List<Text>? {
  if not look_up("{path}?limit=1").body.contains(`"next":`) { return none }
  listing = Listing.from_name(path[1..]) else panic("every list is in the table")
  url.parse_query("limit&after&{listing.filters}").map(param => param.name)
}

// Each stray is one parameter as it's written in a query, and then its name.
fn expect_only_lists_refuse(reader: Person, strays: [(Text, Text)]) {
  for (method, pattern) in scenarios.served_routes() {
    if method != "GET" { continue }
    path = pattern.replace(":id", "1")
    used = names_used_by(path)
    usual = reader.client.get(path).body
    for (sent, name) in strays {
      if used is some(names) and names.has(name) { continue }
      for query in [copy sent, "limit=1&{sent}", "{sent}&limit=0"] {
        reply = reader.client.get("{path}?{query}")
        if used is none {
          expect reply.body == usual
        } else if name.is_empty() {
          expect reply.status() == 400
            and reply.body == `{"error":"isn't a parameter of this list"}`
        } else {
          expect bad_field_in(reply) == name
        }
      }
    }
  }
}

test "every list refuses the other lists' filters and near misses, and no other route does" {
  with_server(() => {
    rossi = fill_the_lists()
    var strays: List<(Text, Text)> = [
      ("Limit=1", "Limit"),
      ("limit[]=1", "limit[]"),
      ("limit+=1", "limit "),
      ("after", "after"),
      ("page", "page"),
      ("=1", ""),
      ("x".repeat(2000), "x".repeat(2000)),
      ("%6cimit=1", "limit"),
      ("%ff=1", "\u{fffd}"),
      ("x;limit=1", "x;limit"),
      ("x?limit=1", "x?limit"),
    ]

    for listing in Listing.all {
      for param in url.parse_query(listing.filters) {
        strays.push(("{param.name}={param.value}", param.name))
      }
    }

    expect_only_lists_refuse(rossi, strays)
  })
}

test "every list refuses any other name, whatever its value" (name: Text, value: Text) {
  with_server(() => {
    rossi = fill_the_lists()
    expect_only_lists_refuse(rossi, [("{name.percent_encode()}={value.percent_encode()}", name)])
  })
}

test "every list takes all of its own filters together, and its own cursor" {
  with_server(() => {
    _ = fill_the_lists()
    for listing in Listing.all {
      path = "/{listing.name}?limit=1"
      after = look_up(path).text_at("next")
      expect look_up("{path}&after={after}").int_at("items.0.id")
        > look_up(path).int_at("items.0.id")
      expect look_up("{path}&{listing.filters}").int_at("items.size") == 1
      expect look_up("{path}&{listing.filters}&&%61fter={after}").status() == 200
    }
  })
}

test "every list takes a limit of up to 100, and refuses a cursor that can't be its own" {
  with_server(() => {
    _ = Pair()
    for listing in Listing.all {
      path = "/{listing.name}"
      expect look_up("{path}?limit=100").status() == 200
        and look_up("{path}?after=").status() == 200
      for limit in ["0", "101", "x", ""] {
        expect bad_field_in(look_up("{path}?limit={limit}")) == "limit"
      }

      // A line's cursor is its id, while the other lists have the library's.
      (word, number) = (look_up("{path}?after=x"), look_up("{path}?after=1"))
      if listing is :lines {
        expect bad_field_in(word) == "after" and number.status() == 200
      } else {
        expect word.status() == 400 and not word.body.contains(`"field":`)
        expect number.status() == 400
      }
    }
  })
}
