# Reviews

## 2027-01-09, of bfe7a52

**Tried on the built server:** a stranger and the wrong roles, a repeated batch, four callers making 3,600 random proposals and decisions with a kill and a restart after each 600, odd names and defaults, pages out of range, both downloads, 30 lists of up to 20,000 terms feeding one field, and accepting in one go for 150, 400 and 1,000 sources (1.5 s at most).

**Tried on the page:** changes while a dialog is open, Back with a dialog open, two people editing one list, the overview's links, the term picker, and random steps. The import's reader was also given about 1.3 million sheets with quotation marks in two columns.

Nothing wrong was found in who may do what, in what counts as settled, or in accepting in one go.

### Bugs

**1. An import silently loses a field, if ditto marks and a cell of several lines meet.** As a developer, paste this at /import/old:

```
Name,Type,Length,Several values,Required,Description,Example
Town made,text,60,no,no,,Québec
Town found,text,60,no,no,"Where it was found.
Blank if unknown.","
Town used,text,60,no,no,,"
Title,text,80,no,no,,
```

- Right answer: it's refused. NOTES.md says "An import is refused if a stray quotation mark, such as a ditto mark, would make one cell of several fields' rows", and README.md that an import lists every row or is refused. With the description on one line, it is refused.
- What it did: it gave no warning, offered "Add 3 fields", and listed Town made, Town found and Title. Town used isn't listed, so nothing ever says that it will be dropped. With tabs between the cells, as a spreadsheet copies them, it did the same, and saved Town used's row as Town found's example.
- It also happens if the cell of several lines comes after the second ditto mark. This is read as just Maker:

```
Name,Type,Length,Several values,Required,Description,Example,Owner
Maker,text,80,yes,no,",Roy,Luc
Owners,text,80,yes,no,","Roy
Côté",Luc
```

**2. `NULL` with a no-break space after it counts as a default (minor).** Add a required new text field, and give it the default `NULL` followed by U+00A0, as text that's copied from a web page can be.

- Right answer: "Nothing fills it", by rule 6 in NOTES.md. README.md says that `NULL` is no default, "ignoring outer spaces". That's the answer with a plain space after it, and for a no-break space by itself.
- What it did: it said "Has a default", so the field isn't pointed out.

### For the owner to decide

Each of these was seen, and none breaks a written rule.

1. **Should terms that differ only in case be pointed out?** An old list of `China` and `china` is saved as just `China`. Into a new list of `China` it's "No loss", though a country and a ceramic become one term. Nobody is told that a line was dropped.
2. **Should an import's preview compare defaults?** A required new field is listed with the default `Unknown`, and the vendor's next sheet has none. The preview says "Already listed, so left as it is", so a required field that nothing fills goes unnoticed.
3. **Should an example have to suit its field's type?** An old Date field is saved with the example `c. 1885–1890`. It's "No loss" into a Date, and into Text of 10 characters, which its own example doesn't fit.
4. **Should decimal places be checked?** An old decimal with the example `243.755` is "No loss" into any decimal that's as long. There's no way to say that the new one keeps fewer places.
5. **Should a developer be able to remove a field that's waiting for a curator?** One with an open "Shortened" was removed with no curator. Only the history still has it, so the overview can then say that every field is settled.
6. **Should README.md also give the apostrophes in the worksheet's download?** It adds more than the crosswalks' does. The defaults `-12`, `007`, `true` and `2024-01-01` are written as `'-12`, `'007`, `'true` and `'2024-01-01`, and a migration could take those as they stand.
