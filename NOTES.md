# Notes

## Open questions

- Should a decision that's canceled by renaming one of its fields be listed under the old name? For now it has the new one, as it always has. Only a move's entry names the mapping as it was.

## Rules that must always hold

| Who | May | May not |
|-|-|-|
| A visitor | Sign in, if they've been invited | See or change anything |
| A reader | See the whole worksheet and its history | Change any of it |
| A developer | Also list fields and their terms, propose mappings, pair terms, and answer a curator | Accept a loss, or approve or send back a mapping |
| A curator | See it all, accept losses, and approve or send back mappings | Change a field or a mapping |
| An admin | Do what a developer does, invite people, give roles, and load the sample | Accept a loss, or approve or send back a mapping |

1. An old field is settled only if it has a mapping, none of its mappings is sent back, and a curator has accepted every loss that's flagged on them.
2. Only a curator can accept a loss or send a mapping back, and only in their own name.
3. Changing a mapping or either of its fields cancels its acceptances. Changing it back doesn't bring them back, and no acceptance outlives its mapping.
4. A curator accepts only what they were shown. If the loss, the mapping or a field has changed meanwhile, they're asked to look again.
5. If a mapping has no flagged loss, whatever its old field can hold fits in its new one. Between two lists, that's each term as the new list spells it.
6. A required new field with no source and no suitable default is always pointed out.
7. Only developers and admins change fields and mappings.
8. A mapping joins an old field that exists to a new field that exists, or else leaves the old one behind. No field is both left behind and mapped.
9. Every change to a field, a mapping or a decision is put in the history. Nobody can change or erase that, or add to it in someone else's name.
10. Only admins see people's email addresses.
11. Nothing that a developer or an admin does ends a dispute, apart from removing the sample or a field whose drop is accepted.
12. A disputed field is settled only if a curator has accepted or approved each of its mappings as it now stands.
13. Every rule of an acceptance holds for an approval too.
14. If a field that moves between lists is settled, each of its terms arrives as itself and unmerged, or a curator has accepted exactly what happens to it, or that the terms are unchecked.
15. No pair ever names a term that isn't on its list.
16. Accepting all of a new field's losses saves all of its acceptances or none.
17. That never decides anything about a mapping that's sent back, or that goes to another field.
18. An import with a ditto mark adds nothing. README.md says what one is.
19. The history puts a canceled decision under the mapping that it was made on.
20. No change to a field or a mapping cancels more decisions than its form warned of, unless someone else has changed things meanwhile.

## Other rules

- A length is the most characters in one value, and a blank one means no limit. Bilingual text counts both languages together. A date takes 10 characters, a date and time 19, and a yes or no 3.
- No type loses anything by becoming bilingual text, and none but that by becoming text. A whole number can become a decimal, and a date a date and time. Every other change of type is flagged. Decimal places and fractions of a second aren't checked.
- Old fields that feed the same new one are flagged as mixed, even if it holds several values. If it holds one, they have to fit end to end, with two characters between each two, or each is flagged as shortened too. So two dates never fit in one, and no length is enough if one of the fields holds several values. If that one slot isn't text or bilingual text, each is also flagged as squeezed, since two numbers or terms can't be made one.
- Several values that are squeezed into one slot aren't also "shortened" if each fits by itself, unless another field shares the slot. The squeeze's own words say that they may be cut off.
- A curator can't accept a drop that nobody proposed. An old field with no mapping has no home and is never settled. A developer proposes to leave it behind, with a reason, and a curator then decides.
- Each loss has its own acceptance, and any curator can withdraw one. An old field with several homes isn't settled until the losses of all of them are accepted.
- It's the role at the time of a decision that counts. A developer who is made a curator can decide on a mapping that they proposed, and an acceptance outlasts its curator's role and account.
- Any edit of a field or a mapping cancels its acceptances, even an edit of a note. Saving it unchanged doesn't.
- A change to another old field or mapping cancels an acceptance only if it changes that loss, as when a third field joins a mix.
- Before an old field or its list is edited, an old field or the sample is removed, or a mapping is proposed, moved or removed, the form counts the acceptances and approvals that other old fields have on their mappings into the new fields concerned, and says that those may be canceled too. For a move, that's the field it leaves and the one it joins. With none, nothing is added. The form can't be sent until that count has come.
- If a move cancels a decision, that entry names the mapping as it was, and isn't in the history of the field that it moved to. Earlier entries aren't corrected.
- If a new release flags a loss differently, its acceptance stops counting at once, so no form warns of it. The next edit of any field or mapping removes it, and the history puts that down to whoever made the edit.
- Any mapping can be sent back, even one with no flagged loss. That takes a reason, and cancels its acceptances. It stays sent back, whatever is edited, until a developer resubmits it with a reply or a curator reconsiders.
- An old field is disputed once a curator sends back any mapping of it, unless every such sending back was reconsidered. One that has been answered, or whose mapping has gone, can't be reconsidered.
- A dispute belongs to the listed field, and not to its name. Once that has been renamed or removed, another that's listed under the name isn't disputed.
- A sending back from before there were disputes counts too, even if only the history still has it.
- Each mapping of a disputed field that has no flagged loss, even one proposed later, is "Needs a curator" until a curator approves it, and then "No loss". It can't be approved while it's sent back. One with flagged losses needs just their acceptances.
- An approval is also canceled if its mapping gains a loss, as when another field joins its home. It isn't by what's decided about the field's other mappings. The download gives it under "Accepted by".
- Each mapping of a disputed field shows the latest reason that stands, and any reply to it, even if that mapping is gone.
- A disputed field can only be removed while a curator's acceptance of leaving it behind stands. Any other old field can be removed with no curator.
- A default value counts as filling a new field if it suits its type, in the forms that README.md gives, and is on the field's list if it has one. Any other is saved, however long it is, but counts as no default, and the field's screen says why. One that counts has to fit the field's length, in the types whose length is chosen. `NULL`, `(NULL)` and `\N`, in any case and with any outer spaces, such as no-break ones, count as no default.
- A required new field with no default "may be left blank" unless one of its sources is always filled in, converts safely, and has no lost or unchecked terms, even accepted ones. A mapping counts as a source even while it's waiting or sent back.
- The form and the import refuse an old field if a line of its example, without outer spaces, is longer than its chosen length. One that was saved before this rule is checked at its next edit.
- No two fields of one system have the same name, whatever its case. An import skips the names that are already listed, but is refused whole if the sample has one of its names.
- An import changes no listed field. Its preview marks each listed name whose type, length, several values or required differs, shows both versions, links to the field and counts them, even with nothing to add.
- An import's first ditto mark is pointed out before any other mistake, even in the heading or in a column that's ignored. Any other stray quotation mark is refused if it makes one cell of several lines that each look like a field.
- A name has up to 120 characters, and a note, a description or an example up to 2,000.
- Removing a field removes its mappings and their acceptances, but not its history.
- The sample can only be loaded into an empty worksheet. Removing it removes its fields even if they've been edited or are disputed.
- The app's own words are in English. Names, notes and examples can be in any language.

### Accepting a new field's losses in one go

- A loss is open if it's flagged on a mapping into the new field, isn't accepted, and its mapping isn't sent back. While two or more are, the field's screen offers a curator “Accept all 60 losses”.
- Its dialog counts the open losses of each kind and the mappings that have any, names those mappings' disputed old fields, and takes one optional reason.
- Confirming gives each open loss an ordinary acceptance, with its own entry in the history, and says how many. It approves nothing, and leaves earlier acceptances as they were.
- The curator is asked to look again if the open losses have changed meanwhile, or the new field, any mapping into it, or such a mapping's old field or dispute. That includes a mapping with no open loss, since its field is part of the others' losses.
- A dialog that's already open stays so if fewer than two losses are left. It can accept a last one, and is refused if there's none.
- If the acceptances are more than the store can save in one change, which is 64 MB, none is saved, and the curator is told to accept some by themselves first.

### Terms

- A term field can have a list of up to 20,000 terms of 120 characters, pasted a term to a line. An empty list is no list. Outer spaces and blank lines are ignored. Terms match as names do, and a repeated one keeps its first spelling and counts once.
- Every term has to fit its field's length, and each value in an old field's example has to be on its list. Any save that breaks this is refused, naming the term.
- Emptying a list is refused if the field's default is off the list and too long, since that would then count.
- A field that changes type loses its list, and the form warns of that.
- Between two lists, each old term goes to the new term that matches it, unless it's paired with another or left behind. Pairing a term with its own match just undoes that. One that's left behind stays so if a match is listed later.
- Pairs are pasted as two columns with a tab between them and no heading. A blank or missing new term means left behind, and terms that aren't named stay as they were. A paste with an unknown term, an old term twice or a third column is refused whole, naming the line. Blank lines count in that number.
- A pair is forgotten for good when either term leaves its list, or the mapping moves to another field. The history says so. While another field is chosen, a mapping's form says how many pairs will go, counting terms left behind, and that moving back won't restore them.
- Changing a list is an edit of its field, and changing pairs is an edit of the mapping. Saving the same terms or pairs in another order is no edit, and the list keeps the order that it had. Respelling a term, as from “INUIT” to “Inuit”, is an edit, and the term keeps its pairs.
- A mapping between two term fields is "Terms unchecked" if either has no list, even one that an earlier release saved. Otherwise each old term is lost if it goes nowhere, merged if another of that mapping's goes to the same new term, renamed if it goes alone to one that doesn't match it, and else kept.
- "Terms lost", "Terms merged" and "Terms renamed" are each one loss, which counts old terms. Its words give that count and the first ten in the list's order, and the crosswalk has them all.
- Between two lists nothing is shortened, unless fields share one slot. That goes by their lengths, and not by their terms.
- A search of a list or a crosswalk ignores accents as well as case.
- The crosswalks' download puts a ' before what a spreadsheet could run as a formula. README.md says exactly where.
