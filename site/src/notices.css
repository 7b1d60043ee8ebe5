/* This hides a blank button, and the F8 hint beside it. notices.stet says why it's there. */
.notices :global(:is(button:empty, button:empty + kbd)) { display: none }
