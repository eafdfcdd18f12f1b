import icons { Icon }
import ./bargain_list { BargainList }
import ./city_map { CityMap }
import ./deal_list { DealList }
import ./example_picker { ExamplePicker }
import ./listings { home_count }
import ./lock_advice { LockAdvice }
import ./match_list { MatchList }
import ./verdict { Verdict }
import ./wish_drawer { WishDrawer }
import ./wish_panel { WishPanel }

view Page() {
  <div class="page">
    <header>
      <span class="logo"><Icon name={icons.house_heart}/>"Nearly Home"</span>
      <span class="muted">"{home_count} made-up apartments in Port Alder"</span>
      <ExamplePicker/>
    </header>
    <aside class="left"><WishPanel/></aside>
    <main>
      <WishDrawer/>
      <Verdict/>
      <DealList/>
      <LockAdvice/>
      <BargainList/>
      <MatchList/>
    </main>
    <aside class="right"><CityMap/></aside>
  </div>
}
