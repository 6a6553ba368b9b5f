# A Home for Every Field

This is a worksheet for a museum that's moving its catalog to a new system. It shows what the move could lose, so that the curators can decide before anything is lost. It's a web app that several people sign in to.

Developers list the fields of the old and the new system, and propose which old field feeds which new one. Each such proposal is a *mapping*. The app flags any value that could be dropped, shortened, mixed with another field, squeezed into one slot or lost in a change of type. It also points out the required new fields that nothing fills.

Curators read each loss, with a real record as an example, and either accept it or send the mapping back. An old field is *settled* once it moves with no loss, or a curator has accepted each of its losses. Developers can't accept a loss, and changing a mapping or either of its fields cancels an acceptance.

## A worked example

This takes about five minutes. You need Stet, and Node 22.15 or later.

**1. Start the server** in this folder. The two settings create the first account, which is an admin's, and without them nobody can sign in.

    ADMIN_EMAIL=you@example.com ADMIN_PASSWORD=a-long-password stet run

Once it prints `ready 8080`, open http://127.0.0.1:8080 and sign in with that address and password. The overview says "No old fields have been listed yet". It offers a sample too, but leave that for now. An admin can do all that a developer can, so you'll play the developer.

**2. Invite a curator,** since nobody can join by themselves. Go to People, enter the name `Cora` and the address `cora@example.com`, leave the role as curator, and press Invite. The page says "The invitation is on its way."

No mail is set up, so the server prints the invitation in your terminal, with a link that begins `http://127.0.0.1:8080/reset#`. Open that link in a private window, so that your first window stays signed in as the admin. Choose a password, such as `another-long-password`, press "Sign in with it", and sign in as Cora.

**3. Import the fields.** Back in the admin's window, go to Old fields, press Import, and paste this:

```
Name,Type,Length,Several values,Required,Example
Title,text,80,no,yes,Arrow sash
Maker,text,120,no,no,Marie Gauthier and her daughters
```

The preview marks both rows "Will be added". Press "Add 2 fields", and the table shows each as "No home yet". Then go to New fields, press Import, and paste this:

```
Name,Type,Length,Several values,Required
Display title,text,200,no,yes
Artist,text,20,no,no
Rights,text,80,no,yes
```

Press "Add 3 fields". Display title and Rights are required, so each is marked "Nothing fills it".

**4. Propose two mappings.** Under Old fields, open Title, press "Choose a home", and pick Display title. The form says "Nothing would be lost." Press Propose, and Title is marked "No loss".

Do the same for Maker, and pick Artist. This time the form says:

> Shortened. A value can run to 120 characters, but the new field has room for 20. The rest will be cut off.

Press Propose, and Maker is marked "Needs a curator". You have no button to accept that.

**5. Accept the loss.** In Cora's window, the overview soon says "1 of 2 old fields settled". Press "Review the losses". The card for Maker shows its example as "Marie Gauthier and h~~er daughters~~", with the end that wouldn't fit struck out. Press Accept, give the reason `The full name is on file.`, and press "Accept the loss".

The overview then says "2 of 2 old fields settled". It still lists Rights under "Required new fields at risk", since nothing fills it.

**6. Download the worksheet.** Press Download on the overview to get worksheet.csv. These are seven of its columns:

| Old field | Old field's status | New field | New field's status | Loss | Accepted by | Curator's reason |
|-|-|-|-|-|-|-|
| Title | No loss | Display title | Filled | | | |
| Maker | Loss accepted | Artist | Filled | Shortened. A value can run to… | Cora | The full name is on file. |
| | | Rights | Nothing fills it | | | |

Press Ctrl+C to stop the server. Your work is saved in data/, so delete that folder if you want to start afresh.

## What else it does

- A field that a curator has sent back is *disputed*. From then on, even a mapping of it that loses nothing needs a curator's approval.
- A field of terms can be given its list. A mapping between two lists has a *crosswalk*, where developers pair old terms with new ones, and the app flags the terms that are lost, merged or renamed. The crosswalks can be downloaded too.
- On a new field's screen, a curator can accept all of its open losses in one go.
- An import points out the listed fields that its rows differ from.
- A map draws every mapping, and a history says who did what.
- An admin can load an invented museum's fields into an empty worksheet, and remove them afterward.

[NOTES.md](NOTES.md) has the roles and the rules.

## What's proved, and what's only tested

`stet prove` shows that these hold for every input:
- Only a curator can accept a loss, approve a mapping or send one back. Only a developer or an admin can change a field or a mapping.
- Each loss is flagged just when the rules say. They go by what developers have entered, since the app never sees the catalog's records.
- An old field is settled just when it has a mapping, none is sent back, and each has every acceptance or approval that it needs.
- An acceptance or an approval is refused if the mapping or its fields have changed since the screen that it came from. Any later edit of those cancels it for good.
- A required new field with no mapping and no default is pointed out.
- Every change to a field, a mapping or a decision is put in the history, and no entry is ever changed or removed.
- The tables, the map and the worksheet's download are given each field with its true status.

`stet test --scripts` tests the rest, which isn't proved:
- The page draws what it's sent, and sends back what it showed. One test follows the example above.
- Pasted fields, lists and pairs are read correctly, and both downloads are written correctly as CSV.
- The right changes of type count as safe, and the right defaults count as filling a field.
- Losses, warnings and the history are worded correctly.
- Only admins can learn an email address.
- The app copes with races, crashes, lost replies and a large catalog.

[The proofs in detail](#the-proofs-in-detail) has the exact statements, with their exceptions and what they take on trust.

## Limits to know

- **The worksheet's download adds apostrophes of its own,** more than the crosswalks' does. Any text that a spreadsheet would run or change gets one, so the defaults `-12`, `1.5`, `007`, `true` and `2024-01-01` are written as `'-12`, `'1.5`, `'007`, `'true` and `'2024-01-01`. A migration mustn't take those as they stand. In Stet, `csv.unescape_formula` gives them back.
- **The crosswalks' download adds some too,** but a term can also begin with its own. Read [the exact rules](#apostrophes-in-the-crosswalks-download) before a migration strips any.
- **An admin could get around the curators.** Admins can demote or disable each other. An admin can't accept a loss or change their own role, but could invite a second address of their own as a curator, so choose admins whom the curators trust.
- **Two accounts can have one name,** and only admins can tell them apart. So an admin's second account could accept a loss under a real curator's name.
- Taking a term off a list forgets the pairs that name it, and removing a mapping forgets all of its own. No form mentions the pairs that go with a removed term or mapping.
- A developer can remove an old field that's waiting for a curator, unless it's disputed. Only the history then has it.
- An example needn't suit its field's type, so a date whose example is `c. 1885–1890` is still taken to be a date.
- An import ignores any column that it doesn't know, without saying so. It reads `Default`, but not `Default value`.
- A pasted list keeps any quotation marks that a spreadsheet put around a term, as in `"12"" record"`. Of terms that differ only in case, it keeps the first and says nothing.
- "Proposed by" names whoever last changed a mapping or its pairs, who may not have written its note. The history can quote that note under their name too.
- A dialog on the review screen closes if someone else's change takes its card off that page, and what was being typed isn't sent.

## Putting it online

A release from before there were lists won't start once this one has saved a field or a mapping. One from before there were disputes won't start on data that has an approval, or an objection that has outlasted its mapping. The first start can save one of those, so back up before you upgrade.

For a hosting service, run `stet release --verify --target x86_64-linux-gnu` and then `stet deploy docker`, which adds a Dockerfile and out/backup. Ship everything in out/, and give it these settings. `stet doc DEPLOY BACKUPS` has the rest.
- HOST=0.0.0.0 serves other machines, and PORT is 8080 by default. HOSTS lists the names that people call it by, separated by commas, such as notes.example.com or a router's nas.lan or nas.fritz.box. The server refuses any other, apart from an address or a local name such as localhost.
- STET_BEHIND_PROXY=https says that a proxy in front of it handles TLS. With no proxy, as on a local network, set it to `none`. Passwords and cookies then travel unencrypted.
- DATA is the folder that it saves in, which has to be on a disk that lasts. After the first start, set DATA_THERE=1, so that it won't start empty if that disk is missing. Back it up with `out/backup --from FOLDER --to NEW_FOLDER`, and never with cp.
- ADMIN_EMAIL and ADMIN_PASSWORD add an admin. Use an address that's yours, since its mail can reset the password. If no admin can sign in, a new address adds another.
- SMTP is the mail relay's HOST:PORT, and SMTP_LOGIN is user:password@HOST if it needs a login. MAIL_FROM is the sender's address, and SITE_URL is where a mail's links lead.

## The code

- share/ has the rules that need no saved data, such as what a mapping loses and what makes a field fit to save. Anyone can read this folder.
- src/ is the server. Start at state.stet, rules.stet, standing.stet and access.stet. Every account may see the whole worksheet, so no table of it is private.
- src/meaning.stet and its parts in src/meaning/ say what the claims' words mean, and never run.
- site/ is the page, which starts in site/src/app.stet.

[AGENTS.md](AGENTS.md) lists what to keep in mind when you change it.

The page uses Stet's look, data tables, dialogs, toasts, tabs, menus, combobox and icons. It leaves out these parts:
- extra/zoomable, since the map is a tall list of links that scrolls with the page.
- extra/diff_view, since an example only ever loses its end, which a plain strike-through shows.
- uploads, since an import is pasted and previewed on the page, and no file is kept.
- The data table's grid, since an edit can cancel acceptances, and the form has room to warn of that. The same goes for pairing terms.
- The combobox's MultiSelect, since a list can have 20,000 terms, and a term can have a comma.

## Reference

The rest of this page is for looking things up.

### Ditto marks in an import

A quotation mark that begins a cell, with only spaces between it and the next separator or the end of its line, is a ditto mark. The import is then refused whole, and names the line where that row begins. To import a quotation mark by itself, write `""""`. The rule has two limits:
- It also refuses a properly quoted value that begins with a separator or a line break, such as `", and others"`.
- Other stray quotation marks can still join two rows, as when one cell is `"Ice Bridge` and a later one is `12"`. That's only refused if the joined lines look like fields, so compare the preview's count with the sheet's.

### Default values

A new field's default only counts if it suits the field's type. Any other is saved, but fills nothing. These suit, in any case and ignoring outer spaces, even no-break ones:

| Type | Default |
|-|-|
| Whole number | Digits, with an optional minus, as in `-12` |
| Decimal number | That, optionally followed by a point or a comma and digits, as in `-0,5` |
| Date | A real `YYYY-MM-DD`, from the year 0001, or `CURRENT_DATE` |
| Date and time | Such a `YYYY-MM-DD`, optionally followed by a space or `T` and a real `HH:MM:SS`, or `CURRENT_TIMESTAMP` |
| Yes or no | `yes`, `no`, `y`, `n`, `oui`, `non`, `true`, `false`, `1` or `0` |
| Text, bilingual text or a term | Anything but a blank, `NULL`, `(NULL)` or `\N`. If the field has a list, it also has to be on that |

### Apostrophes in the crosswalks' download

The download adds a `'` wherever a spreadsheet could run a term as a formula. **A migration mustn't strip every leading apostrophe,** since `'Namgis` begins with its own, and is written just as it is. One is added in exactly these places, in fields' names as well as in terms:

1. **Before a term that looks like a formula.** That's one that begins, after any apostrophes of its own, with:
   - `=`, `@`, a full-width `＝`, `＠`, `＋` or `－`, or `sep=` in any case.
   - `+` or `-`, unless from there to its end it's a number or a phone number, as defined below.
2. **Inside a term,** after a comma, a semicolon, a tab or a carriage return, if the rest looks like a formula in that way. Here and in rule 1, any `"` that come first are skipped, and the `'` goes after them.
3. **Before a term that begins with its own `'`,** and hasn't been given one by rule 1, if what follows its apostrophes:
   - has a digit from 0 to 9 anywhere, unless it's just 1 to 11 digits with no leading zero, or `0`.
   - is `true` or `false`, in any case and after any plain spaces.
   - begins with a tab or a carriage return.

| Term | Written as | Term | Written as |
|-|-|-|-|
| `'Namgis` | `'Namgis` | `=1` | `'=1` |
| `'Namgis 2` | `''Namgis 2` | `'=1` | `''=1` |
| `'12` | `'12` | `-ware` | `'-ware` |
| `007` | `007` | `-5%` | `-5%` |
| `glaze, -ware` | `glaze, -ware` | `glaze,-ware` | `glaze,'-ware` |

**To get a term back,** apply those rules to the cell as it was downloaded, and take off one `'` wherever they would add one. In Stet, `csv.unescape_formula` does that.

A *number* is the sign and then one or more of: digits, `.`, `,`, `%`, spaces (plain, U+00A0 or U+202F), currency signs (`$¢£¤¥֏؋৳฿៛￥￦` or U+20A0 to U+20CF), and an `e` or `E` right after a digit, which may have a sign of its own. No plain space may follow the first sign, and no space or currency sign but `$` may follow a comma. A *phone number* is `+` and then only digits, plain spaces, `(`, `)`, `.` and `-`. It ends in a digit, and somewhere has a digit, one space, and then a digit or `(`.

### Sizes

Each mapping carries the examples of all the fields that share its home, so a new field's screen grows with the square of its sources. With examples of 300 characters, it's sent 8 MB for 150 sources and 54 MB for 400. With 1,000 sources whose examples are at their longest, that screen and their decisions are refused as too large. Each accepted mix also saves the other sources' names, and one change can save 64 MB. So accepting in one go works for 1,000 sources with short names, but is refused for 280 whose names are 120 four-byte characters. That limit can block developers too. With 400 such sources whose mixes were accepted one by one, editing the new field, adding a source and removing a mapping are all refused.

### The proofs in detail

`stet prove` shows what follows for every input. A *revision* is a number that goes up with each edit of a field or a mapping. These gaps apply throughout:
- The proofs take the store's word for how tables behave, and for who is signed in and with what role.
- They say nothing of a call that panics, or that's refused as too large. [Sizes](#sizes) says when that happens.
- The app goes by the definitions and lists that developers enter, and never sees the catalog's records. It can't know of a loss that those don't show, such as a record's term that's missing from the old field's list. It doesn't check decimal places or fractions of a second.

**For every change that's saved, even by code that's added later** (src/rules.stet):
- Only a curator accepts a loss, approves a mapping or sends one back, and only in their own name. A developer can reply, or remove the mapping, but can't alter the curator's reason for sending back a mapping that's still there.
- Nobody but a curator ends a dispute. A disputed field only goes if its drop is accepted, or if an admin removes it with the whole sample.
- Only a developer or an admin changes a field or a mapping, and each edit gives it a higher revision.
- No field is listed or edited with a value in its example that's longer than its chosen length. Splitting an example into values is only tested.
- No field is saved with a term that's longer than its length.
- Only a loss that's flagged now can be accepted, and only a mapping with none can be approved. An edit removes every acceptance and approval that it cancels, so changing something back restores none.
- A mapping joins fields that exist, and no field is mapped twice to one place, or both mapped and left behind. No acceptance or approval outlives its mapping, and a mapping that's sent back has neither. A release also refuses to start on rows that break these.
- Each change to a field, a mapping or a decision is put in the history of each field that it touches, including one that a mapping has just left. No entry is changed or removed, or added in someone else's name.
- If an edit cancels a decision on a mapping that stays, there's a cancellation in the histories of just the fields that the mapping joined until then, and there's none anywhere else. What an entry says, and that each decision has its own, are only tested.

**About deciding** (src/reviews.stet):
- There are just two ways to accept a loss: by itself, or in one go.
- Accepting one by itself only succeeds if the curator's screen had that loss, and the mapping, its fields and its losses haven't changed since. It accepts nothing else.
- A curator whose screen is up to date can accept any loss that's still waiting, unless its mapping is sent back.
- Those two rules hold for an approval too, which is only given to a disputed field's mapping that has no loss.
- Sending a mapping back makes its field disputed.
- That the page sends what it displayed is only tested. So is refusing any other decision from a screen that's out of date.

**About accepting a new field's losses in one go** (src/batches.stet):
- It only succeeds if the curator's screen had just the losses that are open, and the field, the mappings into it and their old fields haven't changed since. A curator whose screen is up to date isn't refused while a loss is open.
- Each of those losses is then accepted, with that curator's name and reason, and the count that they're given is right. It accepts nothing else, approves nothing, and alters no acceptance that still counts.
- It never decides anything about a mapping that's sent back, or that goes to another field.
- That it saves all or none rests on the store, and is tested with crashes and a failing disk. Also only tested: that each acceptance has its own entry in the history, that a new objection to a field that's already disputed stops it, and what the button and its dialog say.

**About losses** (share/loss.stet):
- Each of the nine kinds is flagged exactly when NOTES.md says, whatever else is flagged. Any type, number or name that it gives is right. A field that moves alone to one just like it is never flagged, if any terms are all kept.
- Unless a mapping is flagged as shortened, any one value fits its new field, and so do all the values of fields that share a slot. There are three exceptions:
  - If one field alone feeds a date, a date and time, or a yes or no, it's flagged as converted if it may not fit.
  - Between two lists, a value arrives as a term of the new list, so its old length only matters if fields share the slot.
  - If one field alone squeezes several values into a slot, each is measured, but not their total. They could be cut off with just "Squeezed" flagged.
- If several values could reach a slot for one number, term, date or yes or no, each field that feeds it is flagged as squeezed.
- Only tested: which changes of type count as safe (every pair is tried), the words that explain a loss, and that those say "any length" only if there's no limit.

**About terms** (share/crosswalk.stet): each old term goes where NOTES.md says, with the right outcome, and a loss has the right count and first ten terms. Whatever arrives is on the new list. Reading a pasted list or pairs, and so which spellings match, is only tested. Spellings that differ only in case are one term by then, so no loss is flagged for joining them.

**About how fields stand,** including finding each field's mappings and what else feeds its homes (src/standing.stet, with its words defined in src/meaning.stet and its parts):
- An old field is settled exactly when it has a mapping, none of its mappings is sent back, and a curator has accepted each flagged loss. If it's disputed, each mapping with no loss also needs an approval. An acceptance or an approval only counts if the mapping and its fields haven't been edited since, and the loss is still the same.
- If a settled field could be dropped, converted, squeezed, mixed or have a value cut, a curator has accepted that, with the three exceptions above.
- If a settled term field feeds another, each of its terms arrives as itself and isn't merged with another of that field's. Or else a curator has accepted the loss that it's counted in, for the lists and pairs as they are now. If either field has no list, a curator has accepted that the terms are unchecked.
- A required new field with no default is pointed out exactly when no mapping goes into it, or none is sure to bring it a value. A blank is no default. Which other words mean none, such as NULL, and which defaults suit a type or are on a list, are only tested.

**About what people are sent** (src/worksheet.stet, src/queue.stet and src/download.stet):
- The tables and the map have each field once, with its true status, and the map has each mapping. A field's own screen has each of its mappings, with each loss and whether it's accepted, and whether the mapping is approved. A new field's also has just its open losses, for accepting in one go. A mapping shows a dispute just if its old field is disputed.
- The review screen's counts are right, and each of its tabs lists each mapping with that status once.
- The worksheet's download has a line for each old field, each mapping, each loss and each new field that nothing feeds, with the true status. A loss's line has a date just if it's accepted, and that of a mapping with no loss just if it's approved. Its other columns, that it has no extra lines, and writing it as CSV are only tested.
- On the screens and in the download, which name, date and reason are shown for a decision is only tested.

**About a form's warning** (src/stakes.stet): given the old and new fields that a change concerns, the server rightly counts the acceptances and approvals that other old fields have on their mappings into those new ones. A change to one old field or its mappings cancels no decision of another old field's outside the new fields concerned. The count of a mapping's pairs is right too. Only tested: that each form asks about the right fields and shows the answer, its count of its own mappings' decisions, and the warning for removing the sample.

**About an import's preview** (site/src/import_screen.stet): if it calls a row "already listed", keeping the listed field hides no kind of loss that the row would be flagged for, and the field is required just if the row is. Defaults aren't compared, so it can hide a required field that has lost its default. That every difference in type or length is marked, and that a row with none isn't, are only tested.

**Checked on each save, and not proved:** no pair names a term that isn't on its list, only an admin sets someone else's name, only a curator removes an acceptance or an approval that still counts, an objection that outlasts its mapping is word for word one in the history, and no two fields of one system have the same name.

**Only tested,** by `stet test --scripts`:
- Everything on the page, including that it draws what it's sent, and the forecast of losses in the form for a mapping.
- That the other changes save what was asked for. Long runs of every kind of edit and decision are compared with a plain model (src/standing.tests), along with the history and the page's badges and counts.
- That the reason shown for a dispute is the latest that stands, and that reconsidering ends a dispute just if no other sending back stands.
- That a start finds the disputes that an earlier release only kept in the history (src/recovery.stet). If two mappings of a field were sent back at once and one was moved meanwhile, it may show the wrong one's words.
- That only admins can learn an email address, even of someone who has proposed and decided things or saved lists and pairs, and who may call what (src/access.tests).
- That an example's values are on its list, that pairs are saved and forgotten when they should be, searching lists and crosswalks, and the crosswalks' download. Its apostrophes are added by Stet's CSV library, and the rules above are compared with it on thousands of generated terms.
- That an import with a ditto mark is refused, that one whose cells are properly quoted lists every row or is refused, and that none is lost to the sample.
- Races, lost replies and crashes, a catalog of 1,000 fields, and lists of 20,000 terms.
