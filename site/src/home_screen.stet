// The first screen, which is about a person's own move.
import ../../src/account
import ./layout { Shell }

view HomeScreen() at "/" in Shell {
  live me = await Server.account.me()

  <title>"My move"</title>
  <h1>"Hello, {@me.name}"</h1>
}
