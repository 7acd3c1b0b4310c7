// The drawing of the names that float under the animals.
import ./ink { ink_of }
import ./watching

pub view Tags() {
  <div class="tags" aria-hidden="true">
    for tag in watching.name_tags {
      <span
        class={ink_of(tag.species)}
        style.translate="{tag.pixel.x}px {tag.pixel.y}px"
        style.width="{tag.size.x}px"
        style.height="{tag.size.y}px"
      >
        {tag.name}
      </span>
    }
  </div>
}
