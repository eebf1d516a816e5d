// A service that gives a marathon's runners their finish line photos. NOTES.md lists what must
// always hold, and README.md says what makes sure of each.

import cores
import settings
import system
import server/auth
import server/config
import server/http
import server/members
import server/saved_state
import ./accounts
import ./answers
import ./calibration
import ./claims
import ./galleries
import ./links
import ./opt_outs
import ./photos
import ./pictures
import ./results
import ./review
import ./roles { Role }
import ./searches
import ./state { database }
import ./tags
import ./visits

// Only a gallery's owner and the crew are sent an original.
claim never uses pictures.send_original except [galleries.download, photos.download]

// A link's picture is only sent by the routes that are proved to crop it.
claim never uses pictures.send_crop except [visits.download, visits.download_square]

fn add_routes(edit router: http.Router<Text>) {
  accounts.add_routes(edit router)
  results.add_routes(edit router)
  claims.add_routes(edit router)
  photos.add_routes(edit router)
  tags.add_routes(edit router)
  galleries.add_routes(edit router)
  review.add_routes(edit router)
  searches.add_routes(edit router)
  answers.add_routes(edit router)
  opt_outs.add_routes(edit router)
  links.add_routes(edit router)
  visits.add_routes(edit router)
  router.health("/healthz", () => true)
}

fn sign_in(request: http.SignInRequest) -> auth.SignIn<Text> {
  members.identify_caller(request, database.members())
}

// HOSTS lists the names that the server answers to, and DATA is the folder for its data.
fn main() {
  system.private_file_modes()  // so that this machine's other users can't read what it saves
  host = settings.host("HOST") else "127.0.0.1"
  port = settings.port("PORT") else 8080
  http_config = http.Config {
    max_body: 65_536,
    staff_role: Role.staff.level,
    // The log shows these for each write, so neither may be a secret.
    logged_params: ["id", "bib"],
  }

  // Check the settings first, since opening the data may upgrade it, and that can't be undone.
  http_config.validate(host)
  with saved_state.Store = database.open() {
    calibration.replace_old_lags()
    members.add_admin_from_env(
      "ORGANIZER_NAME",
      "ORGANIZER_PASSWORD",
      database,
      Role.organizer.level,
    )

    folder =
      pictures.open_folder(Set.of(database.state().photos.all().map(row => row.value().file)))
    with settings.Given = settings.give(folder) {
      cores.each(config.core_count(port), _ => {
        http.serve(
          host,
          port,
          http_config,
          sign_in,
          http.coded_errors,
          add_routes,
          store: database.upkeep(),
        )
      })
    }
  }
}
