// Follows the worked example in README.md, and reads back what that says is seen at each step.
import csv
import test_tabs { BrowserTab, css, open_tab, wait }
import server/scenarios { checkpoint }
import ./account { mailed_code, sign_in_by_form, signed_in }
import ./helpers { paste_sheet, pick }
import ./main { play }

const old_sheet = """
  Name,Type,Length,Several values,Required,Example
  Title,text,80,no,yes,Arrow sash
  Maker,text,120,no,no,Marie Gauthier and her daughters
  """

const new_sheet = """
  Name,Type,Length,Several values,Required
  Display title,text,200,no,yes
  Artist,text,20,no,no
  Rights,text,80,no,yes
  """

const shortened = "Shortened. A value can run to 120 characters, but the new field has room for 20. The rest will be cut off."

fn import_sheet(tab: BrowserTab, screen: Str, sheet: Str, count: Int) {
  tab.click(screen)
  tab.click("Import")
  paste_sheet(tab, sheet)
  expect tab.texts(css("td:last-child")) == List.filled(count, Text("Will be added"))
  tab.click("Add {count} fields")
}

fn choose_home(tab: BrowserTab, old_name: Str, new_name: Str) {
  tab.click("Old fields")
  tab.click(old_name)
  tab.click("Choose a home")
  pick(tab, "New field", new_name)
}

test "README.md's worked example runs as it's shown" with scenarios, test_tabs {
  play(() => {
    tab = open_tab("/")
    sign_in_by_form(tab, "admin", "a-password")
    expect tab.is_visible("No old fields have been listed yet")

    since = checkpoint()
    tab.click("People")
    tab.type("Their name", "Cora")
    tab.type("Their email", "cora@example.com")
    tab.click("Invite")
    expect tab.is_visible("The invitation is on its way.")

    desk = open_tab("/reset#{mailed_code("cora", since)}", browser: "private")
    desk.type("Password", "another-long-password")
    desk.click("Set password")
    desk.click("Sign in with it")
    sign_in_by_form(desk, "cora", "another-long-password")

    import_sheet(tab, "Old fields", old_sheet, 2)
    expect tab.texts(css("tbody .standing")) == ["No home yet", "No home yet"]
    import_sheet(tab, "New fields", new_sheet, 3)
    expect tab.texts(css("tbody .standing"))
      == ["Nothing fills it", "Starts empty", "Nothing fills it"]

    choose_home(tab, "Title", "Display title")
    expect tab.is_visible("Nothing would be lost.")
    tab.click("Propose")
    expect tab.texts(css("hgroup .badge")) == ["No loss"]
    choose_home(tab, "Maker", "Artist")
    expect tab.texts(css(".forecast p")) == [shortened]
    tab.click("Propose")
    expect tab.texts(css("hgroup .badge")) == ["Needs a curator"]
    expect tab.count(css(".losses button")) == 0

    wait(15s)
    expect desk.texts(css("h1")) == ["1 of 2 old fields settled"]
    desk.click("Review the losses")
    expect desk.texts(css(".example del")) == ["er daughters"]
    desk.click("Accept Shortened: Maker → Artist")
    desk.type("Why it's acceptable (optional)", "The full name is on file.")
    desk.click("Accept the loss")
    expect desk.is_visible("You accepted the loss.")

    desk.click("Overview")
    expect desk.texts(css("h1")) == ["2 of 2 old fields settled"]
    expect desk.texts(css(".gaps a")) == ["Rights"]
    expect desk.attribute("Download", "href") == "/worksheet.csv"
    rows = csv.rows(signed_in("admin").get("/worksheet.csv").body, ',')
    expect rows.map(row => [0, 2, 3, 5, 9, 10, 12].map(at => copy row[at]).join("|")) == [
      "Old field|Old field's status|New field|New field's status|Loss|Accepted by|Curator's reason",
      "Title|No loss|Display title|Filled|||",
      "Maker|Loss accepted|Artist|Filled|{shortened}|Cora|The full name is on file.",
      "||Rights|Nothing fills it|||",
    ]
  })
}
