import ../things { Thing }
import ./ambitions
import ./belongings
import ./chores
import ./company
import ./money
import ./scene { Scene }

pub table scene_of(thing: Thing) -> Scene {
  :spoon       => belongings.spoon
  :umbrella    => belongings.umbrella
  :sweater     => belongings.sweater
  :lasagna     => belongings.lasagna
  :bicycle     => belongings.bicycle
  :shelf       => belongings.shelf
  :pizza       => money.pizza
  :taxi        => money.taxi
  :heater      => money.heater
  :lamp        => money.lamp
  :ticket      => money.ticket
  :rug         => money.rug
  :oboe        => ambitions.oboe
  :loaf        => ambitions.loaf
  :novel       => ambitions.novel
  :mustache    => ambitions.mustache
  :vase        => ambitions.vase
  :puppet      => ambitions.puppet
  :cupcake     => company.cupcake
  :quiz        => company.quiz
  :suitcase    => company.suitcase
  :thermometer => company.thermometer
  :telescope   => company.telescope
  :bus         => company.bus
  :fern        => chores.fern
  :skillet     => chores.skillet
  :shirt       => chores.shirt
  :wardrobe    => chores.wardrobe
  :faucet      => chores.faucet
  :freezer     => chores.freezer
}
