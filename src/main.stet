// A farm planning service, which carries the history of crops and treatments through redrawn
// fields. NOTES.md lists the rules that must always hold, and README.md says what checks each.

import cores
import keys
import settings
import system
import server/config
import server/db { Db, Tx }
import server/http
import ./access { Bearer, Role }
import ./accounts
import ./approval_rules
import ./approvals
import ./database
import ./events
import ./fields
import ./ground
import ./harvests
import ./history
import ./periods
import ./plantings
import ./plots
import ./redraws
import ./reports
import ./restores
import ./reviews
import ./subjects
import ./treatments
import ./voids

// Rules 2, 4 and 8: no route saves an approval unless, by the history that it read in the same
// transaction, every plot of the field is free for that crop on that day.
claim before events.add(_, _, kind, field, crop, date, _, _) inside db.change {
  if kind == :approval {
    any ground.survey(_, plot_ids, _, _) returned land {
      plot_ids == field.plot_ids and every plot_id in field.plot_ids {
        approval_rules.may_approve(land.history, crop.id.value, plot_id, date.day_number())
      }
    }
  }
}

// Nor does one save a sowing that names an approval, unless every plot is clear but for that.
claim before events.add(_, _, _, field, crop, date, _, approval_id) inside db.change {
  if approval_id is some(named_id) {
    any ground.survey(_, plot_ids, _, _) returned land {
      plot_ids == field.plot_ids and every plot_id in field.plot_ids {
        history.is_clear_but_for(named_id, land.history, crop.id.value, plot_id, date.day_number())
      }
    }
  }
}

// An event's field is just as it was read, so no plot has been left out of it.
claim before events.add(_, _, _, field, _, _, _, _) inside db.change {
  any fields.find(_, _) returned some(found) {
    found.id == field.id and found.plot_ids == field.plot_ids
  }
}

// There's no other way to save one.
claim never uses access.events_for except [events.add]

// Nor does one restore an approval, unless each plot where it's unsown is still free for it.
claim before restores.save(_, _, event, _) inside db.change {
  if event.kind == :approval {
    any restores.unsown_plots(_, approval) returned unsown {
      approval.id == event.id and every plot_id in unsown {
        any subjects.named(_, name, _) returned crop {
          name == event.name and any ground.survey(_, plot_ids, _, _) returned land {
            plot_ids == unsown
              and approval_rules.may_restore(
                land.history,
                crop.id.value,
                plot_id,
                event.date.day_number(),
              )
          }
        }
      }
    }
  }
}

claim never uses access.restores_for except [restores.save]

// Rules 7 and 9: only the void route voids an event, only the restore route restores one, and only
// the adviser's routes for them change a period or a season. Each of these functions claims which
// routes it adds.
claim never uses access.voids_for except [voids.add_routes]
claim never uses access.restores_for except [restores.add_routes]
claim never uses access.periods_for except [periods.add_routes]
claim never uses access.seasons_for except [subjects.add_season_route]

// A field gets its plots when it's drawn. One that was added later would inherit its records.
claim never uses access.field_plots_for except [fields.draw]

fn add_routes(edit router: http.Router<Bearer>) {
  accounts.add_routes(edit router)
  plots.add_routes(edit router)
  fields.add_routes(edit router)
  redraws.add_routes(edit router)
  subjects.add_routes(edit router)
  periods.add_routes(edit router)
  events.add_routes(edit router)
  treatments.add_routes(edit router)
  harvests.add_routes(edit router)
  voids.add_routes(edit router)

  // These trace every event of every plot, which is millions for a large field with a long history.
  router.with(http.Options { cpu: 20s, memory: 1 << 30 }, group => {
    reports.add_routes(edit group)
    approvals.add_routes(edit group)
    reviews.add_routes(edit group)
    plantings.add_routes(edit group)
    restores.add_routes(edit group)
  })

  router.health("/healthz", () => true)
}

// HOSTS lists the names that the server answers to, and DATABASE_URL names the database.
pub fn main() {
  system.private_file_modes()  // so that this machine's other users can't read what it saves
  host = settings.host("HOST") else "127.0.0.1"
  port = settings.port("PORT") else 8080
  admin_token = Keys.get("ADMIN_TOKEN") else fail config.invalid("ADMIN_TOKEN", "it isn't set")
  if not keys.has_min_size(admin_token, 16) {
    fail config.invalid("ADMIN_TOKEN", "it's under 16 bytes, so it could be guessed")
  }

  http_config = http.Config { max_body: 1 << 20, staff_role: Int(Role.owner) }

  // Check the settings first, since a migration can't be undone.
  http_config.validate(host)

  // Transactions behave as if they ran one at a time, across all copies of the server. So what a
  // handler has checked is still true when it commits.
  var opened = db.open_from_settings(db.all_serializable())
  opened.migrate<database.Migrations>()

  // Up to four cores serve requests. They share what's created above, and the database's
  // connections. Each has its own copy of anything that's created inside this call.
  cores.each(config.core_count(port), _ => {
    with Db = opened {
      http.serve(
        host,
        port,
        http_config,
        request => access.sign_in(request, admin_token),
        http.json_errors,
        add_routes,
      )
    }
  })
}
