// The first screen.
import ../../src/account
import ./layout { Shell }

view Home() at "/" in Shell {
  live me = await Server.account.profile()

  <h1>"Hello, {@me.name}"</h1>
}
