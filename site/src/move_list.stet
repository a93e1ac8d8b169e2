// The plain list of moves, which follows the performance.
import browser
import ./figure { Figure }
import ./paint/numbers
import ./show

pub view MoveList() {
  <aside aria-label="The moves">
    <header>
      <h2>"The moves"</h2>
      <p class="summary">{show.current?.summary() else "None yet"}</p>
    </header>
    if show.current is some(shown) {
      <Rows shown={shown}/>
    } else {
      <p class="empty">
        "Draw a line, and each edge, turn and push that it takes will be listed here."
      </p>
    }
  </aside>
}

view Rows(shown: Figure) {
  // This scrolls only the list, since on a phone that's below the rink that the person is watching.
  task keep_current_in_sight {
    restart on show.followed_move, show.showings

    // Every swipe points at a row and then leaves it, so leaving one mustn't scroll the list.
    if show.pointed_move is not none { return }
    await next_draw()
    list = document.element("ol#moves")
    row = list.children.get(show.followed_move)?.as<HTMLElement>() else return
    top = F64(row.offset_top)
    spare = F64(list.client_height - 2 * row.offset_height)
    list.scroll_top = min(max(list.scroll_top, top - spare), top)
  }

  <ol id="moves" on.pointerleave={show.point_at_move(none)}>
    for i, mark in shown.marks key i {
      <li class.ahead={i > show.current_move}>
        <button
          class="plain"
          aria-current={if i == show.current_move { "step" }}
          on.click={show.go_to_move(i)}
          on.pointerenter={show.point_at_move(i)}
          on.focus={show.point_at_move(i)}
          on.blur={show.point_at_move(none)}
        >
          <span class="place" style.color={numbers.color_of(mark.move.action)}>"{i + 1}"</span>
          <span>
            <span class="title">{mark.move.title()}</span><small>{shown.detail(mark)}</small>
          </span>
          if mark.move.action == :glide { <abbr>{mark.move.edge.code()}</abbr> }
        </button>
      </li>
    }
  </ol>
}
