// Vendors, bills' references and shipments' references are all compared by one rule.
import keys
import tasks
import unicode
import server/scenarios { Reply }
import server/test_db
import ./scene {
  Bill, Goods, added, admin, at_once, attach, east, log_shipment, pillow, receive, refusal,
  stock_at, ten_anvils, with_catalog,
}

with scenarios, Keys, keys.KeyChecks = scene.secrets()

test "an invoice isn't taken again in Turkish capitals, or with other spaces or invisible marks" {
  with_catalog(() => {
    bill = Bill {
      amount_cents: 400,
      vendor: "Deniz Nakliyat",
      reference: "INV-77",
      shipment_ids: [receive("S-1", [ten_anvils])],
    }

    _ = added(attach(bill))
    for vendor in [
      "DEN\u{130}Z NAKL\u{130}YAT",
      "Deniz  Nakliyat",
      "Deniz\u{a0}Nakliyat",
      "DenizNakliyat",
      "De\u{ad}niz Nakliyat",
    ] {
      expect refusal(attach(Bill { ..bill, vendor })) == "409 duplicate_bill"
    }

    for reference in ["INV-77\u{200b}", "\u{feff}INV-77", "inv - 77"] {
      expect refusal(attach(Bill { ..bill, reference })) == "409 duplicate_bill"
    }

    expect refusal(attach(Bill { ..bill, is_partial: true })) == "409 duplicate_bill"
    expect refusal(attach(Bill { ..bill, vendor: " " })) == "400 blank_name"
    expect refusal(attach(Bill { ..bill, reference: "\u{200b}" })) == "400 blank_name"
    expect stock_at(east) == (10, 1400)

    _ = added(attach(Bill { ..bill, kind: "handling" }))
    expect stock_at(east) == (10, 1800)

    // An estimate needs no names, so its own may be blank.
    _ = added(attach(Bill { ..bill, is_estimate: true, kind: "insurance", vendor: " " }))
  })
}

test "an invoice isn't counted again because its number was pasted with a tab after it" {
  with_catalog(() => {
    shipment_ids = [receive("S-1", [ten_anvils])]
    bill = Bill { amount_cents: 500, reference: "INV-7", shipment_ids }
    _ = added(attach(bill))
    expect attach(Bill { ..bill, reference: "INV-7\t" }).status() == 409
    expect stock_at(east) == (10, 1500)
  })
}

test "accents don't tell invoices apart, but punctuation and other marks do" {
  with_catalog(() => {
    bill = Bill {
      amount_cents: 100,
      reference: "1-23",
      shipment_ids: [receive("S-1", [ten_anvils])],
    }

    for vendor in ["Société", "Παπαδόπουλος", "O'Neil", "ハン", "パン"] {
      _ = added(attach(Bill { ..bill, vendor }))
    }

    for vendor in ["SOCIETE", "ΠΑΠΑΔΟΠΟΥΛΟΣ"] {
      expect refusal(attach(Bill { ..bill, vendor })) == "409 duplicate_bill"
    }

    _ = added(attach(Bill { ..bill, vendor: "O’Neil" }))
    _ = added(attach(Bill { ..bill, vendor: "Société", reference: "12-3" }))
    expect stock_at(east) == (10, 1700)
  })
}

test "a shipment isn't logged again in another spelling, until it has been deleted" {
  with_catalog(() => {
    id = added(log_shipment("S-1", [ten_anvils]))
    for reference in ["s-1", "S-1 ", "S-1\u{200b}"] {
      expect refusal(log_shipment(reference, [ten_anvils])) == "409 reference_taken"
    }

    expect refusal(log_shipment(" ", [ten_anvils])) == "400 blank_name"
      and stock_at(east) == (10, 1000)
    found = admin().get("/shipments?reference=s-1")
    expect found.int_at("items.size") == 1 and found.text_at("items.0.reference") == "S-1"

    _ = added(log_shipment("S1", [ten_anvils]))
    expect stock_at(east) == (20, 2000)
    expect admin().delete("/shipments/{id}").status() == 204
    expect log_shipment("s-1", [ten_anvils]).text_at("reference") == "s-1"
  })
}

test "SKUs and warehouses' names are compared exactly" {
  with_catalog(() => {
    _ = added(admin().post("/warehouses", `{"name":"east"}`))
    _ = added(admin().post("/products", `{"sku":"Anvil ","name":"Anvil"}`))
    expect admin().get("/products?sku=anvil").int_at("items.size") == 0
  })
}

// ## The rule, in every field and for any text
// This says it with Stet's own Unicode tables, and the database with Postgres's.

fn characters() -> List<Char> {
  List.filled_by(0x110000, code => Char.of(u32(code))).filter_map(found => found)
}

fn is_ignored(c: Char) -> Bool {
  0x300 <= Int(c) <= 0x36f or c.is_space() or unicode.is_default_ignorable(c)
}

// What's left of a name to compare. Going by capitals pairs the Turkish ı with I.
fn essence(name: Str) -> Text {
  var kept = ""
  for c in unicode.nfd(name).chars {
    if not is_ignored(c) { kept.push_char(c) }
  }

  unicode.nfd(unicode.fold_full(unicode.upper(kept)))
}

// A name is drawn as a few of these, so that some are the same and others nearly so.
const pieces: List<Text> = [
  "i",
  "I",
  "ı",
  "İ",
  "e",
  "É",
  "é",
  "ß",
  "ẞ",
  "SS",
  "σ",
  "ς",
  "Σ",
  "α",
  "ᾳ",
  "ι",
  "й",
  "И",
  "ハ",
  "パ",
  "\u{309a}",
  "한",
  "\u{1112}\u{1161}\u{11ab}",
  "1",
  "１",
  "-",
  "'",
  "’",
  " ",
  "\t",
  "\u{a0}",
  "\u{3000}",
  "\u{301}",
  "\u{345}",
  "\u{34f}",
  "\u{5b4}",
  "\u{5b8}",
  "\u{ad}",
  "\u{200b}",
  "\u{feff}",
  "\u{3164}",
  "\u{e0041}",
]

type Drawn = List<u8> where 1 <= it.size <= 3
type Several = List<Drawn> where it.size <= 12
type Field = vendor | bill_reference | shipment_reference

fn parts_of(drawn: Drawn) -> List<Text> { drawn.map(at => pieces[Int(at) % pieces.size]) }

// The name that these parts make, and then the ways in which someone else might type or paste it.
fn spellings(parts: [Text]) -> List<Text> {
  name = parts.join("")
  [
    copy name,
    unicode.upper(name),
    unicode.lower(name),
    unicode.nfd(name),
    unicode.nfd(unicode.upper(name)),
    unicode.nfc(name),
    parts.join(" "),
    parts.join("\u{200d}"),
    parts.reversed().join("\u{34f}"),
    "{name}\u{300}",
  ]
}

fn enter(field: Field, name: Text, shipment_id: Int = 1, goods: Goods = ten_anvils) -> Reply {
  bill = Bill { amount_cents: 1, shipment_ids: [shipment_id] }
  match field {
    :vendor => attach(Bill { ..bill, vendor: name })
    :bill_reference => attach(Bill { ..bill, reference: name })
    :shipment_reference => log_shipment(name, [goods])
  }
}

// These are all different, though some only by a letter or a hyphen.
const vendors: List<Text> = ["Müller", "Mueller", "Mul-ler", "Großmann", "Κόσμος", "Океан", "海运"]

test "an invoice counts once however it's spelled, and different ones all count" {
  set_time_limit(2m)
  field = each(Field.vendor, Field.bill_reference)
  spaces = characters().filter(c => c.is_space())
  with_catalog(() => {
    _ = receive("S-1", [ten_anvils])
    var taken = List<Text>()
    for name in vendors {
      for text in spellings([copy name]) + spaces.map(space => "{space}{name} {space}") {
        reply = enter(field, text)
        if reply.status() == 201 {
          taken.push(text)
        } else {
          expect reply.text_at("code") == "duplicate_bill"
        }
      }
    }

    expect taken == vendors and stock_at(east) == (10, 1000 + vendors.size)
  })
}

test "a name is taken exactly when it isn't blank, and no other is the same" (names: Several) {
  set_time_limit(5m)
  field = each(Field.all)
  with_catalog(() => {
    _ = receive("S-0", [ten_anvils])
    var taken = Map<Text, Text>()
    for name in names.flat_map(drawn => spellings(parts_of(drawn))) {
      key = essence(name)
      wanted = if key == "" { 400 } else if taken.has(key) { 409 } else { 201 }
      expect (name, enter(field, name).status()) == (name, wanted)
      if wanted == 201 { taken[key] = name }
      if field == :shipment_reference and key != "" {
        found = admin().get("/shipments?reference={name.percent_encode()}")
        expect found.int_at("items.size") == 1 and found.text_at("items.0.reference") == taken[key]
      }
    }

    expect stock_at(east).1
      == 1000 + taken.size * if field == :shipment_reference { 1000 } else { 1 }
  })
}

test "of all of Unicode's characters, just the accents, spaces and invisible ones are ignored" {
  set_time_limit(2m)
  codes = characters().filter(c => is_ignored(c)).map(c => Int(c))
  scene.with_server(() => {
    ignored = test_db.rows("""
      select string_agg(code::text, ', ' order by code) from generate_series(1, 1114111) as code
      where code not between 55296 and 57343 and name_key('a' || chr(code) || 'b') = name_key('ab')
      """)
    expect "[{ignored[0][0] else ""}]" == "{codes}"
  })
}

// ## Races

test "of two spellings of an invoice that come at once for different goods, one is taken" {
  with_catalog(() => {
    pillows = Goods { ..ten_anvils, product_id: pillow }
    bills = [
      Bill { amount_cents: 5, shipment_ids: [receive("S-1", [ten_anvils])] },
      Bill { amount_cents: 5, reference: "f-1\n", shipment_ids: [receive("S-2", [pillows])] },
    ]
    expect tasks.map_index(2, i => attach(bills[i]).status()).sorted() == [201, 409]
  })
}

// They're for different goods, so nothing but the name makes one wait for the other.
test "of two spellings that come at once, just one is taken" {
  set_time_limit(5m)
  field = each(Field.all)
  goods = [ten_anvils, Goods { ..ten_anvils, product_id: pillow }]
  names = ["Société 1", "SOCIETE\u{200b}1"]
  with_catalog(() => {
    for at in 0..2 { _ = receive("S-{at}", [goods[at]]) }
    replies = at_once(2, i => enter(field, names[i], i + 1, goods[i]))
    expect replies.map(reply => reply.status()).sorted() == [201, 409]
  })
}
