# Notes

## Open questions

The brief is silent on these. Each says what the app does today.

- **May a curator accept a drop that nobody proposed?** No. An old field with no mapping is shown as having no home, and is never settled. A developer proposes to leave it behind, with a reason, and a curator then decides.
- **An old field feeds two new ones, and only one of them loses something. Is it settled?** Not until that loss is accepted too.
- **May a mapping with no flagged loss be sent back?** Yes, since a curator may know that it's the wrong home. Its field isn't settled until a developer has answered.
- **Should removing an old field from the list need a curator?** It doesn't, since the list is the developers' account of the old system. The history keeps who removed it.
- **Should someone who used to be a developer be able to accept a loss?** They can, once an admin has made them a curator. The role at the time of the decision counts, and an acceptance outlasts its curator's role and account.
- **Should the app be in French too?** Its own words are in English. Names, notes and examples can be in any language.

## Rules that must always hold

| Who | May | May not |
|-|-|-|
| A visitor | Sign in, if they've been invited | See or change anything |
| A reader | See the whole worksheet and its history | Change any of it |
| A developer | Also list fields, propose mappings, and answer a curator | Accept a loss, or send a mapping back |
| A curator | See it all, accept losses, and send mappings back | Change a field or a mapping |
| An admin | Do what a developer does, invite people, give roles, and load the sample | Accept a loss, or send a mapping back |

1. An old field is settled only if it has a mapping, none of its mappings is sent back, and a curator has accepted every loss that's flagged on them.
2. Only a curator can accept a loss or send a mapping back, and only in their own name.
3. Changing a mapping or either of its fields cancels its acceptances. Changing it back doesn't bring them back.
4. A curator accepts only what they were shown. If the loss, the mapping or a field has changed meanwhile, they're asked to look again.
5. If a mapping has no flagged loss, whatever its old field can hold fits in its new one.
6. A required new field that nothing fills is always pointed out.
7. Only developers and admins change fields and mappings.
8. A mapping joins an old field that exists to a new field that exists, or else leaves the old one behind. No field is both left behind and mapped.
9. Nobody can change or erase the history, or add to it in someone else's name.
10. Only admins see people's email addresses.
