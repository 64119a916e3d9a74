// What shows in place of a floor that can't be opened.
import icons { Icon }

pub view DeadEnd(title: Str, reason: Str) {
  <main>
    <title>"{title} · Wrapped at Every Border"</title>
    <Icon name={icons.package_x}/>
    <h1>{title}</h1>
    <p role="alert">{reason}</p>
    <a class="button primary" href="./">"Back to the floors"</a>
  </main>
}

pub view Gone() {
  <DeadEnd
    title="No such floor"
    reason="This floor has been deleted, or was saved in another browser."
  />
}
