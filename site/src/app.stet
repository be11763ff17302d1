import widgets/dialog
import widgets/tabs
import widgets/toasts
import ./rules/mountains { Mountain }
import ./state/camera
import ./state/desk
import ./state/keyboard
import ./state/ride
import ./views/advice { AdviceBar }
import ./views/bill_panel { BillPanel }
import ./views/contract_panel { ContractPanel, Stars }
import ./views/lineside { Lineside }
import ./views/long_section { LongSection }
import ./views/sheet { MapSheet }
import ./views/shield { DoubleClickShield }
import ./views/toolbar { Toolbar }
import ./views/train_panel { TrainPanel }

view Page() {
  <main on.keydown={keyboard.press_on_page(event)}>
    <header>
      <h1>"Zigzag " <em>"to the"</em> " Mine"</h1>
      <tabs.Tabs
        id="mountains"
        aria-label="Mountains"
        items={Mountain.all}
        selected={desk.mountain}
        on.select={
          desk.open(value)
          camera.show_all()
        }
      >
        view label(choice) {
          {choice.title}
          <Stars count={desk.stars.get(choice) else 0}/>
        }
      </tabs.Tabs>
      <Toolbar/>
    </header>
    <tabs.Panel id="mountains" class="workspace">
      <div class="board">
        <AdviceBar/>
        <MapSheet/>
        if ride.trip is some(trip) {
          <Lineside line={desk.line} trip={trip} seconds={ride.seconds}/>
        } else {
          <LongSection line={desk.line}/>
        }
      </div>
      <aside>
        <ContractPanel line={desk.line}/>
        <TrainPanel line={desk.line}/>
        <BillPanel charges={desk.line.bill}/>
      </aside>
    </tabs.Panel>
    <DoubleClickShield>
      <dialog.ConfirmDialog/>
      <toasts.ToastList/>
    </DoubleClickShield>
  </main>
}
