import icons { Icon }
import ./calendar { Calendar }
import ./chooser { Chooser }
import ./help { Help }
import ./panel/cutter
import ./panel/panel { Panel }
import ./pointer
import ./session
import ./sound
import ./stage { Stage }
import ./today

type Sheet = chooser | calendar | help

view Page() {
  var sheet: Sheet? = none

  fn browse(pools: Sheet) {
    today.refresh()
    @sheet = pools
  }

  <div
    class="app light"
    on.keydown.escape={
      pointer.forget()
      cutter.put_down()
    }
  >
    <header>
      <h1>"A Starfish Grows Back"</h1>
      <button class="ghost" on.click={browse(:chooser)}>
        <Icon name={icons.map}/><span>"Pools"</span>
      </button>
      <button class="ghost" on.click={@sheet = :help}>
        <Icon name={icons.life_buoy}/><span>"How to play"</span>
      </button>
      <button
        class="ghost icon"
        aria-label="Sound"
        aria-pressed={sound.is_on}
        on.click={sound.toggle()}
      >
        <Icon name={if sound.is_on { icons.volume_2 } else { icons.volume_x }}/>
      </button>
    </header>
    <main key={session.level.id}>
      <Stage/>
      <Panel on.browse={browse(:chooser)}/>
    </main>
    if @sheet == :chooser {
      <Chooser on.close={@sheet = none} on.calendar={browse(:calendar)}/>
    }
    if @sheet == :calendar { <Calendar on.close={@sheet = none}/> }
    if @sheet == :help { <Help on.close={@sheet = none}/> }
  </div>
}
