// The line above each part of the timeline, with its legend.
import icons { Icon }

pub view Heading(title: Str, adds: Str, figure: Str, children: view(), on.add) {
  <header class="line">
    <div class="name">
      <h2>{title}</h2>
      <button
        class="ghost small icon end"
        aria-label="Add {adds}"
        data-tip="Add {adds}"
        on.click={on.add()}
      >
        <Icon name={icons.plus}/>
      </button>
    </div>
    <ul class="legend">children()</ul>
    <div class="figure">{figure}</div>
  </header>
}
