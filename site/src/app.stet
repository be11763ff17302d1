import widgets/tabs
import ./rules/geometry { map_height, map_width }
import ./rules/mountains { Mountain }
import ./views/landscape { Landscape }

var mountain = Mountain.santa_rosa

view Page() {
  <main>
    <header>
      <h1>"Zigzag to the Mine"</h1>
      <tabs.Tabs
        id="mountains"
        aria-label="Mountains"
        items={Mountain.all}
        selected={@mountain}
        on.select={@mountain = value}
      >
        view label(choice) { {choice.title} }
      </tabs.Tabs>
    </header>
    <tabs.Panel id="mountains">
      <svg viewBox="0 0 {map_width} {map_height}" role="img" aria-label="Map">
        <Landscape mountain={@mountain}/>
      </svg>
    </tabs.Panel>
  </main>
}
