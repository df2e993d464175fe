// The marks that stand on the best pairs, in the chart and in its legend. They're black with a
// white edge, to show on any shade.
import markup

pub fn ring(x: F64, y: F64) -> Html {
  """
    <circle cx="{x}" cy="{y}" r="9" fill="none" stroke="white" stroke-width="4"/>
    <circle cx="{x}" cy="{y}" r="9" fill="none" stroke="black" stroke-width="2"/>
    {dot(x, y)}
    """
}

pub fn dot(x: F64, y: F64) -> Html {
  "<circle cx='{x}' cy='{y}' r='2' fill='black' stroke='white'/>\n"
}
