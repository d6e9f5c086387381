// Orders that more than one script opens, and the buttons that lead through the form.

export const pennyEach = wares => ({ order: wares.map(ware => `${ware}.0.1`).join("_") })

const dearestMeatless = "butter tea coffee biscuits cheese peaches eggs cocoa cordial oatmeal"

// With eight lines or more, Mrs Pym can't make this up without meat. Ten make the longest form, and
// fewer leave "Add a line" on it.
export const needsMeat = lines => pennyEach(dearestMeatless.split(" ").slice(0, lines))

export const openForm = ".masthead button:last-child"
export const startShow = ".buttons button"
