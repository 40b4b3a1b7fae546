stet 56 sha384:658c0ceddce032c2ec93ad0d6c2df790ca35b82e3f3ce2910de0543e517042ed50e513aa28f6096ac7d51be6bb79e9c1

// All that this program may access. If its code needs more, stet check says what to add.
limits src/main.stet
  may listen on ($HOST or 127.0.0.1):($PORT or 8080)
  may connect to $SMTP
  may read $BACKUP_SENT
  // `including` lets an operator link a subfolder to another disk, which they name in MORE_DATA.
  may edit ($DATA or data) including $MORE_DATA
  // It would let a change go unproved against `State.rules`.
  nobody may use saved_state.Tx.skip_proof
  // A buyer's other calls could copy their saved stays to somewhere that staff can read.
  only src/stays may use src/access.stays
  only src/privacy may use src/stays.list
  // It keeps the list of disabled accounts, which decides whether a buyer's relatives can look.
  only src/disabling may use members.disable, members.enable
  // It records who sent each link, and when.
  only src/links may use password_reset.invite

// The sites that the page may load from or send to. It checks each address against this as it runs (stet doc NEEDS, Pages).
limits site
  may connect to self

  // Keep the sliders, charts and tables off these lists, so that they can't send a year or a guess.
  only site/src/acceptance, site/src/account_screen, site/src/buyer_list, site/src/buyer_screen, site/src/comparison_screen, site/src/family_screen, site/src/home_screen, site/src/layout, site/src/offer_forms, site/src/people_screen, site/src/reset_screens, site/src/saved_stays, site/src/sign_in may use Server
  only site/src/buyer_list, site/src/home_screen, site/src/offer_forms, site/src/reset_screens, site/src/sign_in may use Nav
  nobody may use Http
  // It overlooks a change that comes with a sign-in or with the answer to a save. Use site/src/deciding.
  nobody may use calls.deciding_on

ui site/
shared share/  // Both the server and the page may import these files, so anyone can read them.
