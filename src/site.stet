// The land, with the routes that animals follow over it.
import ./land { Land, Tile }
import ./routes { Route }

// `to_homes` has a route for each band, to the place where it gathers.
pub type Site {
  pub readonly land: Land,
  pub readonly to_slope: Route,
  pub readonly to_landing: Route,
  pub readonly to_grazing: Route,
  pub readonly to_homes: List<Route>,
}

pub fn Site.new(take land: Land, homes: [Tile]) -> Site {
  claim result.land == old land

  Site {
    to_slope: Route.to_terrain(land, :on_foot, :slope),
    to_landing: Route.to_terrain(land, :swimming, :landing),
    to_grazing: Route.to_terrain(land, :on_foot, :grazing),
    to_homes: homes.map(home => Route.new(land, :on_foot, [home])),
    land,
  }
}
