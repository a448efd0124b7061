import ./helpers { offer }
import ./playing { said }

test "a saved pledge that's refused doesn't hand the player a rival's pledge" {
  moves = said([4; 5], [offer(:pip, 7), :pass, :pass, offer(:sloe, 6), :pass])
  expect Save { seed: 1, moves }.replay().larder().pledge_by(:you) is none
}
