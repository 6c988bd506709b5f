// Takes each person to the screen that they came for.
import router
import ../../src/account
import ./layout { Shell }

view Home() at "/" in Shell {
  live powers = await Server.account.powers()

  task leave {
    router.replace(if @powers.is_staff { "/notices" } else { "/my-boxes" })
  }
}
