# Notes

The rules that must always hold come first. The others are those that a user would notice, and that neither [SPEC.md](SPEC.md) nor [README.md](README.md) gives. A *decision* here is an acceptance of a loss, or an approval of a disputed field's mapping that has none.

## Rules that must always hold

| Who | May | May not |
|-|-|-|
| A visitor | Sign in, if they've been invited | See or change anything |
| A reader | See the whole worksheet and its history | Change any of it |
| A developer | Also list fields and their terms, propose mappings, pair terms, and answer a curator | Accept a loss, or approve or send back a mapping |
| A curator | See it all, accept losses, and approve or send back mappings | Change a field or a mapping |
| An admin | Do what a developer does, invite people, give roles, and load the sample | Accept a loss, or approve or send back a mapping |

1. Only developers and admins change fields and mappings. Only a curator makes a decision or sends a mapping back, and only in their own name. Only admins see people's email addresses.
2. An old field is settled only if it has a mapping, none of its mappings is sent back, and a curator has accepted every loss that's flagged on them. If it's disputed, each mapping with no loss also needs an approval.
3. A decision is canceled by any of the following, and by nothing else. Changing something back doesn't restore it, and no decision outlives its mapping.
   - Any edit of its mapping or of either field, even of a note. A list is part of its field, and pairs are part of their mapping. Saving something unchanged is no edit.
   - A change to another old field or mapping that alters the accepted loss, or gives the approved mapping a loss, as when another field joins its home.
   - Sending its mapping back. What's decided about the field's other mappings cancels nothing.
   - A new release that flags the loss differently. The decision stops counting at once, so no form warns of it. The next edit of any field or mapping removes it, and the history puts that down to whoever made the edit.
4. A curator decides only on what they were shown. If the loss, the mapping or a field has changed meanwhile, they're asked to look again.
5. If a mapping has no flagged loss, whatever its old field can hold fits in its new one. Between two lists, that's each term as the new list spells it.
6. A required new field with no source and no suitable default is always pointed out.
7. A mapping joins an old field that exists to a new field that exists, or else leaves the old one behind. No field is both left behind and mapped.
8. Every change to a field, a mapping or a decision is put in the history. Nobody can change or erase that, or add to it in someone else's name.
9. The history puts a canceled decision under the mapping that it was made on. After a move, that entry names the mapping as it was, and isn't in the history of the field that it moved to. After a rename, it has the field's new name.
10. No change to a field or a mapping cancels more decisions than its form warned of, unless someone else has changed things meanwhile. A form that edits or removes an old field, edits its list, removes the sample, or proposes, moves or removes a mapping also counts other old fields' decisions on mappings into the new fields concerned, and says that any such may be canceled too. For a move, those are the field it leaves and the one it joins. The form can't be sent until that count has come.
11. Nothing that a developer or an admin does ends a dispute, apart from removing the sample, or a field while a curator's acceptance of leaving it behind stands.
12. If a field that moves between lists is settled, each of its terms arrives as itself and unmerged, or a curator has accepted exactly what happens to it, or that the terms are unchecked.
13. No pair ever names a term that isn't on its list.
14. Accepting all of a new field's losses saves all of its acceptances or none. It never decides anything about a mapping that's sent back, or that goes to another field.
15. An import with a ditto mark adds nothing. README.md says what one is.

## Other rules

### Fields and imports

- A name has up to 120 characters, and a note, a description or an example up to 2,000. No two fields of one system have the same name, whatever its case.
- A length is the most characters in one value, and a blank one means no limit. Bilingual text counts both languages together. A date takes 10 characters, a date and time 19, and a yes or no 3.
- The form and the import refuse an old field if a line of its example, without outer spaces, is longer than its chosen length. One that was saved before this rule is checked at its next edit.
- A default that counts has to fit the field's length, in the types whose length is chosen. Any other is saved, however long it is, and the field's screen says why it doesn't count.
- An import skips the names that are already listed, but is refused whole if the sample has one of its names. Its preview marks each listed name whose type, length, several values or required differs, shows both versions, links to the field and counts them, even with nothing to add.
- An import's first ditto mark is pointed out before any other mistake, even in the heading or in a column that's ignored.
- Removing a field removes its mappings, but not its history.
- The sample can only be loaded into an empty worksheet. Removing it removes its fields even if they've been edited.
- The app's own words are in English. Names, notes and examples can be in any language.

### Losses and gaps

- No type loses anything by becoming bilingual text, and none but that by becoming text. A whole number can become a decimal, and a date a date and time. Every other change of type is flagged.
- Old fields that feed the same new one are flagged as mixed, even if it holds several values. If it holds one, they have to fit end to end, with two characters between each two, or each is flagged as shortened too. So two dates never fit in one, and no length is enough if one of the fields holds several values. If that one slot isn't text or bilingual text, each is also flagged as squeezed, since two numbers or terms can't be made one.
- Several values that are squeezed into one slot aren't also "shortened" if each fits by itself, unless another field shares the slot. The squeeze's own words say that they may be cut off.
- A required new field with no default "may be left blank" unless one of its sources is always filled in, converts safely, and has no lost or unchecked terms, even accepted ones. A mapping counts as a source even while it's waiting or sent back.

### Decisions and disputes

- A curator can't accept a drop that nobody proposed. A developer proposes to leave a field behind, with a reason, and a curator then decides.
- Each loss has its own acceptance, and any curator can withdraw a decision.
- It's the role at the time of a decision that counts. A developer who is made a curator can decide on a mapping that they proposed, and a decision outlasts its curator's role and account.
- Any mapping can be sent back, even one with no flagged loss, and that takes a reason. It stays sent back, whatever is edited, until a developer resubmits it with a reply or a curator reconsiders. Nothing on it can be accepted or approved meanwhile.
- An old field is disputed once a curator sends back any mapping of it, unless every such sending back was reconsidered. One that has been answered, or whose mapping has gone, can't be reconsidered. One from before there were disputes counts too, even if only the history still has it.
- A dispute belongs to the listed field, and not to its name. Once that has been renamed or removed, another that's listed under the name isn't disputed.
- Each mapping of a disputed field that has no flagged loss, even one proposed later, is "Needs a curator" until a curator approves it, and then "No loss". The download gives the approval under "Accepted by". A mapping with flagged losses needs just their acceptances.
- Each mapping of a disputed field shows the latest reason that stands, and any reply to it, even if that mapping is gone.

### Accepting a new field's losses in one go

- A loss is open if it's flagged on a mapping into the new field, isn't accepted, and its mapping isn't sent back. While two or more are, the field's screen offers a curator “Accept all 60 losses”.
- Its dialog counts the open losses of each kind and the mappings that have any, names those mappings' disputed old fields, and takes one optional reason. Confirming gives each open loss an ordinary acceptance, with its own entry in the history, and says how many.
- The curator is asked to look again if the open losses have changed meanwhile, or the new field, any mapping into it, or such a mapping's old field or dispute. That includes a mapping with no open loss, since its field is part of the others' losses.
- A dialog that's already open stays so if fewer than two losses are left. It can accept a last one, and is refused if there's none.
- If the acceptances are too large to save in one change, the curator is told to accept some by themselves first.

### Terms

- A term field can have a list of up to 20,000 terms of 120 characters, pasted a term to a line. An empty list is no list. Outer spaces and blank lines are ignored. Terms match as names do, and a repeated one keeps its first spelling and counts once.
- Every term has to fit its field's length, and each value in an old field's example has to be on its list. Any save that breaks this is refused, naming the term.
- Emptying a list is refused if the field's default is off the list and too long, since that would then count.
- If both a term and a default that counts are too long, the field's form points out the default, and the list's form the term.
- A field that changes type loses its list, and the form warns of that.
- Between two lists, each old term goes to the new term that matches it, unless it's paired with another or left behind. Pairing a term with its own match just undoes that. One that's left behind stays so if a match is listed later.
- Pairs are pasted as two columns with a tab between them and no heading. A blank or missing new term means left behind, and terms that aren't named stay as they were. A paste with an unknown term, an old term twice or a third column is refused whole, naming the line. Blank lines count in that number.
- A pair is forgotten for good when either term leaves its list, or the mapping moves to another field. The history says so. While another field is chosen, a mapping's form says how many pairs will go, counting terms left behind, and that moving back won't restore them.
- Saving the same terms or pairs in another order is no edit, and the list keeps the order that it had. Respelling a term, as from “INUIT” to “Inuit”, is an edit, and the term keeps its pairs.
- A mapping between two term fields is "Terms unchecked" if either has no list, even one that an earlier release saved. Otherwise each old term is lost if it goes nowhere, merged if another of that mapping's goes to the same new term, renamed if it goes alone to one that doesn't match it, and else kept.
- "Terms lost", "Terms merged" and "Terms renamed" are each one loss, which counts old terms. Its words give that count and the first ten in the list's order, and the crosswalk has them all.
- Between two lists nothing is shortened, unless fields share one slot. That goes by their lengths, and not by their terms.
- A search of a list or a crosswalk ignores accents as well as case.
