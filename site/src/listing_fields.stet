// The fields that describe a store.
import editing { Draft }
import ../../share/catalog { Category, Listing }
import ./layout { Field }

pub view ListingFields(edit listing: Draft<Listing>) {
  <div class="columns">
    <Field label="Store name" value={edit @listing.name} required autocomplete="off"/>
    <Field
      label="Website"
      value={edit @listing.website}
      required
      inputmode="url"
      autocomplete="off"
    />
    <div>
      <label>
        "What it sells"
        <select value={edit @listing.category}>
          for category in Category.all { <option value={category.name}>{category.label}</option> }
        </select>
      </label>
    </div>
  </div>
}
