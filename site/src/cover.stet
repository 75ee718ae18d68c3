// The serial, drawn as a book bound in cloth.
import icons { Icon }

pub view Cover(title: Str, children: view()) {
  <div class="cover dark">
    <Icon name={icons.feather}/>
    <h1>{title}</h1>
    children()
  </div>
}
