// What the first screen shows until it knows the reader's software.
import ./follow_views { NewsLink }
import ./layout { Heading }
import ./software_choice { OwnSoftwareForm, SoftwareLinks }

pub view Welcome(is_signed_in: Bool, news_count: Int) {
  <hgroup class="welcome">
    <Heading text="Know you can pay before you fill the basket"/>
    <p class="lead">
      "Blind shoppers rate each store's search, product page, basket and payment, and share their workarounds. "
      "Name your screen reader, and you'll hear how far you can expect to get."
    </p>
  </hgroup>
  <NewsLink count={news_count}/>
  <section>
    <h2>"Which screen reader do you use?"</h2>
    if is_signed_in {
      <OwnSoftwareForm saved={none}/>
    } else {
      <SoftwareLinks/>
      <p>
        "You don't need an account to read reports. To add your own, "
        <a href="/sign-in">"join or sign in"</a> "."
      </p>
    }
  </section>
}
