// Selectors for the parts of the page that the scripts work.

export const button = (label) => `button[aria-label="${label}"]`;
export const part = (bowl, selector) => `section[aria-label="${bowl}"] ${selector}`;
export const suggestion = (bowl) => part(bowl, ".advice button");

export const hushButton = "header .row button:nth-child(2)";
export const shelfButton = ".open-shelf";
export const helpButton = "header .row button.ghost";
export const undoButton = ".history button:first-child";
export const startOverButton = ".history button:last-child";

// The button in the header of the dialog that has this class.
export const closeButton = (dialog) => `.${dialog} header button`;
