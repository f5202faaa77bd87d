// Writes the desk's six files for tests, which then give only the rows.
import ./input { Texts }
import ./sheet { Sheet }

pub table headings(file: Sheet) -> Str {
  :crew        => "date,crew"
  :menus       => "menu,cycle_days,day_one"
  :ingredients => "menu,day,item,per_person"
  :stock       => "item,amount,use_by"
  :catalog     => "item,supplier,pack,contents,shelf_days"
  :substitutes => "item,amount,substitute,substitute_amount"
}

pub const priced_headings: Text = "{headings(:catalog)},price"

// The lines below each file's headings.
pub data Rows {
  crew: Text = "",
  menus: Text = "",
  ingredients: Text = "",
  stock: Text = "",
  catalog_headings: Text = headings(:catalog),
  catalog: Text = "",
  substitutes: Text = "",
}

pub fn Rows.text(self, file: Sheet) -> Text {
  match file {
    :crew => "{headings(file)}\n{@crew}"
    :menus => "{headings(file)}\n{@menus}"
    :ingredients => "{headings(file)}\n{@ingredients}"
    :stock => "{headings(file)}\n{@stock}"
    :catalog => "{@catalog_headings}\n{@catalog}"
    :substitutes => "{headings(file)}\n{@substitutes}"
  }
}

pub fn Rows.texts(self) -> Texts { texts_from(file => @text(file)) }

pub fn texts_from(text_of: fn(Sheet) -> Text) -> Texts {
  Texts {
    crew: text_of(:crew),
    menus: text_of(:menus),
    ingredients: text_of(:ingredients),
    stock: text_of(:stock),
    catalog: text_of(:catalog),
    substitutes: text_of(:substitutes),
  }
}
