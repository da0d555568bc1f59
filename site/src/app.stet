// The page. Each screen is a view with an address, in one of the files that are imported here.
import calls { CallError }
import ./layout { VisitorFrame, VisitorLayout }
import ./account_screen
import ./class_screen
import ./classes_screen
import ./follow_up_screen
import ./people_screen
import ./public_screen
import ./reset_screens
import ./sign_in { SignInForm }
import ./year_screen
import ./years_screen

// This takes a screen's place if there's no such address, or if a query that the screen awaits is
// refused.
view ErrorPage(error: CallError) at else in VisitorLayout {
  // If a session has just ended, the layout is already offering a sign-in.
  if error.kind is :signed_out and not Server.session_ended {
    // This is drawn in place of the staff's layout, so it needs a frame of its own.
    <VisitorFrame><SignInForm/></VisitorFrame>
  } else {
    <h1>{error.message}</h1>
    <a href="/follow-up">"Go to the follow-up list"</a>
  }
}
