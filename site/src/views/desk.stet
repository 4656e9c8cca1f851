// The interview's frame, with the current step on one side and the home so far on the other.
import ../visit
import ./picture { Picture }

pub view Desk(children: view()) {
  <div class="desk">
    <section class="panel interview">children()</section>
    <aside aria-label="Your household so far"><Picture home={visit.home}/></aside>
  </div>
}
