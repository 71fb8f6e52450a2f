.oak { --body: #b9793f; --edge: #573317; --spoke: 7px }
.brass { --body: #f6c945; --edge: #86600d; --spoke: 4px }

.rim { fill: var(--body); fill-rule: evenodd; stroke: var(--edge); stroke-width: 1.5; stroke-linejoin: round }
.spokes { stroke: var(--body); stroke-width: var(--spoke) }
.spoke-edges { stroke: var(--edge); stroke-width: calc(var(--spoke) + 3px) }
.axle { fill: #33302e; stroke: none }
.pegs { fill: none; stroke: var(--edge); stroke-width: 3.5; stroke-linecap: round; stroke-dasharray: 0 1 }

.flywheel { fill: none; stroke: #323a42; stroke-width: 6 }
.tire { stroke-width: 13 }
.paint { stroke: #d8553d; stroke-width: 5; stroke-dasharray: 1 1 }
