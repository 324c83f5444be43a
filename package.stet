stet 56 sha384:658c0ceddce032c2ec93ad0d6c2df790ca35b82e3f3ce2910de0543e517042ed50e513aa28f6096ac7d51be6bb79e9c1

// The sites that the page may load from or send to. It checks each address against this as it runs (stet doc NEEDS, Pages).
limits site
  may connect to self

  // These are the ways around the register's claims, so each is kept to the files that need it.
  only site/src/desk/choice may use site/src/rules/register.Register.assign
  only site/src/desk/intake, site/src/desk/item_dialog may use site/src/desk/choice.save_choice
  only site/src/settings/backups, site/src/shelves/views may use site/src/store.change_saved
  only site/src/messages/drafts may use site/src/store.change_drafts, site/src/store.change_with_drafts
  only site/src/store may use site/src/saving/slot.write
  only site/src/saving/slot may use storage.slot

ui site/
