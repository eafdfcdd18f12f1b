import ./city { District }
import ./listings { listings }

test "every home comes first for its own address, and is listed under its district" {
  set_time_limit(2m)
  homes = listings(:city_hall, 20_000)
  for home in homes { expect homes_called(home.address, homes).first() == home }
  for district in District.all {
    expect homes_called(district.label, homes) == homes.filter(it => it.district == district.label)
  }
}
