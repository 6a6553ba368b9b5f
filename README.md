# A Home for Every Field

A migration worksheet for a museum's catalog. Developers list the fields of the old and the new system, and propose which feed which. The app flags what could be dropped, shortened, mixed with another field, squeezed into one slot or lost in a change of type, and the required new fields that nothing fills. Curators read each loss, with a real record as an example, and accept it or send the mapping back.

There's an overview, a table of each system's fields, a map, a review queue and a history. Fields can be pasted in from a spreadsheet, and the worksheet can be downloaded as one. [NOTES.md](NOTES.md) has the roles, the rules and the open questions.

## Starting it

    ADMIN_EMAIL=you@example.com ADMIN_PASSWORD=a-long-password stet run

Open http://127.0.0.1:8080 and sign in. The overview offers a sample to load. Nobody can join by themselves, so invite a curator under People, and open the link that `stet run` prints in place of mailing it. This needs Node 22.15 or later. With no settings the server starts too, but has no accounts.

Admins can demote or disable each other. An admin can't accept a loss or change their own role, but could invite a second address of their own as a curator, so choose admins whom the curators trust.

## What's proved, and what's only tested

`stet prove` shows these for every input. The first four are about every mutation, and are also checked on each save (src/rules.stet).
- Only a curator accepts a loss or sends a mapping back, and only in their own name. A developer can reply, or remove the mapping, but can't alter what the curator said.
- Only a developer or an admin changes a field or a mapping.
- Each edit of a field or a mapping gives it a higher revision, and an acceptance is saved for the revisions of that moment.
- No entry in the history is changed or removed, or added in someone else's name. That each change adds one is only tested.
- An old field is settled exactly when it has a mapping, none is waiting for a reply, and each flagged loss has an acceptance of that very loss at the current revisions of the mapping and its fields (src/standing.stet). So an edit cancels an acceptance. Finding a field's mappings, and the other fields that share its home, is only tested.
- If no loss is flagged, the new field has room for as many values and characters as the old one can hold, and no other field was found to feed it. A field that moves alone to one just like it is never flagged (share/loss.stet). Which changes of type are safe is a table, which is tested, as is the length of fields that are run together.
- A required new field with no default and no source is pointed out, as is one whose sources may all be blank (share/supply.stet). Finding its sources is only tested.

That a mapping joins fields that exist, and that no field is both mapped and left behind, is checked on each save.

The rest is only tested, by `stet test --scripts`. That includes everything on the page, imports and downloads, refusing a decision from a screen that's out of date, who may call what, races, lost replies and crashes, long runs against a plain model, and a catalog of 1,000 fields.

The app goes by the definitions that developers enter, and never sees the catalog's records. It can't know of a loss that those don't show, such as a term that's missing from the new system's list.

## The code

- share/ has the rules that need no saved data, such as what a mapping loses. Anyone can read this folder.
- src/ is the server. Start at state.stet, rules.stet, standing.stet and access.stet. Every account may see the whole worksheet, so no table of it is private.
- site/ is the page, which starts in site/src/app.stet.

The page uses Stet's look, data tables, dialogs, toasts, tabs, menus, combobox and icons. It leaves out these parts:
- extra/zoomable, since the map is a tall list of links that scrolls with the page.
- extra/diff_view, since an example only ever loses its end, which a plain strike-through shows.
- uploads, since an import is pasted and previewed on the page, and no file is kept.
- The data table's grid, since an edit can cancel acceptances, and the form has room to warn of that.

## Putting it online
For a hosting service, run `stet release --verify --target x86_64-linux-gnu` and then `stet deploy docker`, which adds a Dockerfile and out/backup. Ship everything in out/, and give it these settings. `stet doc DEPLOY BACKUPS` has the rest.
- HOST=0.0.0.0 serves other machines, and PORT is 8080 by default. HOSTS lists the names that people call it by, separated by commas, such as notes.example.com or a router's nas.lan or nas.fritz.box. The server refuses any other, apart from an address or a local name such as localhost.
- STET_BEHIND_PROXY=https says that a proxy in front of it handles TLS. With no proxy, as on a local network, set it to `none`. Passwords and cookies then travel unencrypted.
- DATA is the folder that it saves in, which has to be on a disk that lasts. After the first start, set DATA_THERE=1, so that it won't start empty if that disk is missing. Back it up with `out/backup --from FOLDER --to NEW_FOLDER`, and never with cp.
- ADMIN_EMAIL and ADMIN_PASSWORD add an admin. Use an address that's yours, since its mail can reset the password. If no admin can sign in, a new address adds another.
- SMTP is the mail relay's HOST:PORT, and SMTP_LOGIN is user:password@HOST if it needs a login. MAIL_FROM is the sender's address, and SITE_URL is where a mail's links lead.
