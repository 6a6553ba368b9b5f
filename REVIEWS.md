# Reviews

## 2027-01-09, of bfe7a52

**Tried on the built server:** a stranger and the wrong roles, a repeated batch, four callers making 3,600 random proposals and decisions with a kill and a restart after each 600, odd names and defaults, pages out of range, both downloads, 30 lists of up to 20,000 terms feeding one field, and accepting in one go for 150, 400 and 1,000 sources (1.5 s at most).

**Tried on the page:** changes while a dialog is open, Back with a dialog open, two people editing one list, the overview's links, the term picker, and random steps. The import's reader was also given about 1.3 million sheets with quotation marks in two columns.

Nothing wrong was found in who may do what, in what counts as settled, or in accepting in one go.

### Bugs

**1. An import silently loses a field, if ditto marks and a cell of several lines meet.** As a developer, paste this at /import/old:

```
Name,Type,Length,Several values,Required,Description,Example
Town made,text,60,no,no,,Québec
Town found,text,60,no,no,"Where it was found.
Blank if unknown.","
Town used,text,60,no,no,,"
Title,text,80,no,no,,
```

- Right answer: it's refused. NOTES.md says "An import is refused if a stray quotation mark, such as a ditto mark, would make one cell of several fields' rows", and README.md that an import lists every row or is refused. With the description on one line, it is refused.
- What it did: it gave no warning, offered "Add 3 fields", and listed Town made, Town found and Title. Town used isn't listed, so nothing ever says that it will be dropped. With tabs between the cells, as a spreadsheet copies them, it did the same, and saved Town used's row as Town found's example.
- It also happens if the cell of several lines comes after the second ditto mark. This is read as just Maker:

```
Name,Type,Length,Several values,Required,Description,Example,Owner
Maker,text,80,yes,no,",Roy,Luc
Owners,text,80,yes,no,","Roy
Côté",Luc
```

**2. `NULL` with a no-break space after it counts as a default (minor).** Add a required new text field, and give it the default `NULL` followed by U+00A0, as text that's copied from a web page can be.

- Right answer: "Nothing fills it", by rule 6 in NOTES.md. README.md says that `NULL` is no default, "ignoring outer spaces". That's the answer with a plain space after it, and for a no-break space by itself.
- What it did: it said "Has a default", so the field isn't pointed out.

### For the owner to decide

Each of these was seen, and none breaks a written rule.

1. **Should terms that differ only in case be pointed out?** An old list of `China` and `china` is saved as just `China`. Into a new list of `China` it's "No loss", though a country and a ceramic become one term. Nobody is told that a line was dropped.
2. **Should an import's preview compare defaults?** A required new field is listed with the default `Unknown`, and the vendor's next sheet has none. The preview says "Already listed, so left as it is", so a required field that nothing fills goes unnoticed.
3. **Should an example have to suit its field's type?** An old Date field is saved with the example `c. 1885–1890`. It's "No loss" into a Date, and into Text of 10 characters, which its own example doesn't fit.
4. **Should decimal places be checked?** An old decimal with the example `243.755` is "No loss" into any decimal that's as long. There's no way to say that the new one keeps fewer places.
5. **Should a developer be able to remove a field that's waiting for a curator?** One with an open "Shortened" was removed with no curator. Only the history still has it, so the overview can then say that every field is settled.
6. **Should README.md also give the apostrophes in the worksheet's download?** It adds more than the crosswalks' does. The defaults `-12`, `007`, `true` and `2024-01-01` are written as `'-12`, `'007`, `'true` and `'2024-01-01`, and a migration could take those as they stand.

## 2027-01-09, second review, of e76fcf9

This looked where the review above didn't. The code hasn't changed since that one.

**Tried on the built server:** invitations that are repeated, withdrawn or sent to a member, disabled accounts, and two admins demoting each other at once. Upgrades from the releases before disputes and before lists, after 900 random steps on each. A data file that's cut short, damaged or missing, and two servers on one folder. Odd dates as defaults, searches for Indigenous and accented terms, and 30 accepted crosswalks of 20,000 terms (0.6 s at most).

**Tried in Chromium, with a mouse and a keyboard:** double clicks on the review screen, two curators on its different pages, a field picker that's empty or whose choice is removed, odd lengths, saving a form unchanged, a change of account and a restart under an open dialog, pasting 20,000 terms and 3,000 fields, and the worksheet's screens at a phone's width.

Nothing wrong was found in accounts, upgrades, damaged data or what counts as settled.

### Bugs

**1. An import silently loses a field between ditto marks, if its type isn't one that the app knows.** The harm is that of bug 1 above, but no cell here has several lines. As a developer, paste this at /import/old:

```
Name,Type,Length,Several values,Required,Description
Height,decimal,8,no,no,"
Width,float,8,no,no,"
Title,text,80,no,no,
```

- Right answer: it's refused. NOTES.md says "An import is refused if a stray quotation mark, such as a ditto mark, would make one cell of several fields' rows". Either mistake alone is refused: the ditto marks with `decimal` for `float`, and `float` with no ditto marks.
- What it did: it gave no warning, and offered "Add 2 fields", Height and Title. Width is left out, so nothing would ever say that it will be dropped.
- It does the same if Width's type is `decimal` followed by U+00A0, which it reads as a decimal when there are no ditto marks.

**2. When a mapping is moved, the history puts its canceled acceptance under the wrong mapping and field.** List the old text field Makers, of 120, and the new ones Artist, of 80, and Creator, of 200. Map Makers to Artist, and have a curator accept "Shortened". Then, as a developer, change the mapping to Creator.

- Right answer: the history says that an acceptance on Makers → Artist was canceled, and Artist's history has that entry. README.md says that each change to a decision "is put in the history of each field that it touches, including one that a mapping has just left".
- What it did: it recorded "Dev made a change that canceled an acceptance on Makers → Creator", with "the new field has room for 80". Makers → Creator never had a loss or an acceptance, and Creator has room for 200. The entry is in Creator's history and not in Artist's, which has the acceptance and the move but no canceling. Nobody can correct an entry afterward.

**3. The form for a field says that an edit cancels 2 acceptances, and it cancels 31 (minor).** Thirty old fields of 500 feed Notes, of 4,000, and a curator has accepted all 60 losses. As a developer, edit one of the old fields, and change its length to 400, or its name.

- Right answer: the warning gives the true number, or says that the other fields' acceptances may go too. A developer goes by it to judge whether an edit is worth the curators' time.
- What it did: it said "Any change here cancels 2 acceptances". Saving rightly canceled 31, one of them on each of the other 29 fields. Proposing a 31st source cancels all 60, and that form has no warning.

### For the owner to decide

Each of these was seen, and none breaks a written rule.

1. **Should curators be able to tell two accounts with one name apart?** README.md says that an admin could invite a second address of their own as a curator. They can also give it a real curator's name. An admin did that and accepted their own loss, and the mapping and the history said just "Cora". Only admins can see that there are two.
2. **Should moving a mapping warn that its pairs will go?** One with 5,000 pairs was moved and moved back, and all were gone. The form didn't mention them, as it does for a change of type, and the history only has the first ten.
3. **Should a dialog on the review screen outlast its card?** With 30 mappings waiting, a curator is typing why the first on page 2 should go back. Another accepts one on page 1, so the card moves there and the dialog closes. A notice quotes what was typed, but later keys go nowhere. It also closes if a developer's edit leaves the mapping with no loss, and that field is then settled without the objection.
4. **Whose is a mapping's note?** Dev proposes a mapping with a note, and Eve pairs one term. Its card then says "Proposed by Eve" and quotes Dev's note. If Eve moves it, the history quotes that note under her name too.
5. **Should a pasted list lose a spreadsheet's quotation marks, as pasted pairs do?** Some spreadsheets copy `12" record` as `"12"" record"`. A list saves that as it stands, so it's "Terms lost" into a list that has `12" record`.
6. **Should an import say which columns it ignores?** A column headed `Default value`, as the form and the download call it, is passed over without a word, since only `Default` is read. A required field with the default `Unknown` was listed as "Nothing fills it".
7. **Should README.md say that the limit of 64 MB can also block developers?** With 400 sources whose names are 120 characters, nearly all of four bytes, and each mix accepted by itself, editing the new field, adding a source and removing a mapping were all refused as too large. No real catalog is likely to reach that.
