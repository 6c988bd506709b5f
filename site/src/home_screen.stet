// Takes each person to the screen that they came for.
import router
import ../../src/account
import ./layout { Shell }

view Home() at "/" in Shell {
  live powers = await Server.account.powers()

  task leave {
    if @powers.is_staff { router.replace("/cargo") }
  }
}
