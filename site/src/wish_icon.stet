import icons { Icon }
import ./terms { Wish }

pub view WishIcon(wish: Wish) {
  name = match wish {
    :rent => icons.wallet
    :rooms => icons.bed_double
    :area => icons.ruler
    :commute => icons.tram_front
    :pets => icons.paw_print
    :move_in => icons.calendar
  }

  <Icon name={name}/>
}
