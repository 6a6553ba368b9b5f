// Importing fields on the page. share/field_sheet.tests has the reading of rows by itself.
import test_tabs { css, wait }
import server/scenarios
import ../share/definition { Definition }
import ./catalog
import ./helpers { add_text, developer, heading, paste_sheet }
import ./main { play }

with scenarios

const differs = "Differs from the listed field, which is left as it is"
const same = "Already listed, so left as it is"

test "an import shows what it will add, and leaves a field that's already listed alone"
    with test_tabs {
  play(() => {
    dev = developer()
    _ = add_text(dev, :old, "Makers", 120)
    tab = dev.open_tab("/old")
    tab.click("Import")
    paste_sheet(tab, "{heading}\nMAKERS,text,5,no,no\nMade,year,,no,yes")
    expect tab.is_visible("Line 3: “year” isn't a known type.")

    paste_sheet(tab, "{heading}\nMAKERS,text,5,no,no\nMade,date,,no,yes")
    expect tab.texts(css("td:last-child")) == [differs, "Will be added"]
    tab.set_network(each(:ok, :lost_reply(1)))
    tab.click("Add 1 field")
    wait(3s)
    expect tab.is_visible("Added 1 field.")
    expect tab.texts(css(".shape")) == ["Text, up to 120 characters", "Date"]
    tab.click("History")
    expect tab.texts(css(".deed"))[0] == "Dev imported 1 old field"
  })
}

test "a required field whose imported default is NULL is still pointed out" with test_tabs {
  play(() => {
    tab = developer().open_tab("/import/new")
    paste_sheet(tab, "{heading},default\nRights,varchar,80,no,yes,NULL")
    tab.click("Add 1 field")
    tab.visit("/")
    expect tab.texts(css(".gaps a")) == ["Rights"]
  })
}

test "an import takes any default, and only one that suits its type fills its field"
    with test_tabs {
  play(() => {
    rows = [
      "{heading},default".replace(",", "\t"),
      "On view\tyes or no\t\tno\tyes\tfalse",
      "Counted\tdate\t\tno\tyes\t2024-02-29",
      "Entered\tdate\t\tno\tyes\tcurrent_date",
      "Offset\tdecimal\t\tno\tyes\t-0,5",
      "Changed\tdate and time\t\tno\tyes\t2024-01-31T23:59:59",
      "Made\tdate\t\tno\tyes\tUnknown",
      "Found\tdate\t\tno\tyes\t2023-02-29",
      "Given\tdate\t\tno\tyes\t0000-00-00",
      "Parts\twhole number\t\tno\tyes\t1.5",
      "Sacred\tyes or no\t\tno\tyes\tn/a",
    ]
    tab = developer().open_tab("/import/new")
    paste_sheet(tab, rows.join("\n"))
    expect tab.texts(css(".alert")).is_empty()
    tab.click("Add 10 fields")
    expect tab.texts(css("tbody .badge"))
      == List.filled(5, Text("Has a default")) + List.filled(5, Text("Nothing fills it"))
    tab.visit("/")
    expect tab.texts(css(".gaps a")) == ["Made", "Found", "Given", "Parts", "Sacred"]
  })
}

test "an import points out a listed field that differs, and still leaves it alone" with test_tabs {
  play(() => {
    dev = developer()
    title = add_text(dev, :new, "Title", 255)
    _ = add_text(dev, :new, "Medium", 80)
    revised = "{heading}\ntitle,text,100,no,no\nMedium,text,80,no,no\nRights,text,,no,no"
    tab = dev.open_tab("/import/new")
    paste_sheet(tab, revised)
    expect tab.texts(css("td:last-child")) == [differs, same, "Will be added"]
    expect tab.texts(css(".alert strong")) == ["1 listed field differs."]
    expect tab.texts(css("tbody .version"))
      == ["Pasted: Text, up to 100 characters", "Listed: Text, up to 255 characters"]

    tab.click("Add 1 field")
    expect tab.texts(css(".shape"))
      == ["Text, up to 255 characters", "Text, up to 80 characters", "Text, any length"]
    tab.click("Import")
    paste_sheet(tab, revised)
    expect tab.texts(css("td:last-child")) == [differs, same, same]
    expect tab.texts(css(".alert strong")) == ["1 listed field differs."]
      and tab.is_disabled("Add 0 fields")
    tab.click("title")
    expect tab.address() == "/new/{title}"
  })
}

test "a type, a length, several values and required each differ, and nothing else does"
    with test_tabs {
  play(() => {
    dev = developer()
    for name in ["A", "B", "C", "D", "E"] { _ = add_text(dev, :old, name, 40) }
    _ = dev.send(Server.catalog.add(:old, Definition { name: "F", kind: :date }))
    rows = [
      "{heading},description",
      "A,term,40,no,no,",
      "B,text,,no,no,",
      "C,text,40,yes,no,",
      "D,text,40,no,yes,",
      "E,varchar,40,no,no,Reworded",
      "F,date,8,no,no,",
    ]
    tab = dev.open_tab("/import/old")
    paste_sheet(tab, rows.join("\n"))
    expect tab.texts(css(".alert strong")) == ["4 listed fields differ."]
    expect tab.texts(css("tbody a")) == ["A", "B", "C", "D"]
    expect tab.texts(css(".version"))[6..] == ["Pasted: Yes", "Listed: No"]
    tab.click("D")
    expect tab.texts(css("h1")) == ["D"]
  })
}

const towns = """
  {heading},Description,Example
  Town made,text,60,no,no,,Québec
  Town found,text,60,no,no,"Where it was found.
  Blank if unknown.","
  Town used,text,60,no,no,,"
  Title,text,80,no,no,,
  """

const owners = """
  {heading},Description,Example,Owner
  Maker,text,80,yes,no,",Roy,Luc
  Owners,text,80,yes,no,","Roy
  Côté",Luc
  """

const sizes = """
  {heading},Description
  Height,decimal,8,no,no,"
  Width,float,8,no,no,"
  Title,text,80,no,no,
  """

test "an import with a ditto mark is refused whole, at the line where its row begins"
    with test_tabs {
  play(() => {
    tab = developer().open_tab("/import/old")
    sheets: List<(Text, Int)> = [
      (towns, 3),
      (owners, 2),
      (sizes, 2),
      (sizes.replace("float", "decimal\u{a0}"), 2),
      (sizes.replace(`"`, `" `), 2),
    ]
    for (sheet, line) in sheets {
      for separator in [",", "\t"] {
        paste_sheet(tab, sheet.replace(",", separator))
        expect tab.texts(css(".alert")) == [
          "Line {line}: This row has a lone quotation mark, or ditto mark. Write out what it stands for.",
        ]
        expect tab.count(css("main button")) == 0
      }
    }
  })
}

test "quotation marks that aren't ditto marks are imported as a spreadsheet means them"
    with test_tabs {
  play(() => {
    rows = [
      "{heading},Description,Example",
      `Town found,text,60,no,no,"Where it was found.`,
      `",Québec`,
      `Owners,text,80,yes,no,,"Roy, Luc`,
      `Côté, Anne"`,
      `Size,text,20,no,no,"""",12" record`,
      `Title,text,80,no,no,"",""`,
    ]
    dev = developer()
    tab = dev.open_tab("/import/old")
    paste_sheet(tab, rows.join("\n"))
    tab.click("Add 4 fields")
    size = dev.send(Server.catalog.list(:old))[2].definition
    expect size.description == `"` and size.example == `12" record`
  })
}
