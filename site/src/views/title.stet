import ../desk
import ../examples
import ../link

pub view Title() {
  <header class="title">
    <h1>"When Two Jobs Meet"</h1>
    <p>"To find when two repeating jobs collide, and whether any delay will part them."</p>
    <nav aria-label="Examples">
      <span>"Enter your own, or take an example:"</span>
      for example in examples.all {
        <span class="example">
          <a
            href={link.write(example.problem)}
            aria-current={if example.problem == desk.current { "true" }}
          >
            {example.title}
          </a>
        </span>
      }
    </nav>
  </header>
}
