// What a visitor sees until they sign in.
import router
import ./hare { Hare }
import ./sign_in { SignInForm }

pub view Welcome() {
  <main class="welcome">
    <div class="felt dark stack centered">
      <div class="hares">
        <Hare seat={1}/>
        <Hare seat={0} ears={:hidden}/>
        <Hare seat={2} ears={:twitching}/>
      </div>
      <p class="name">"The Twitching Ear"</p>
      <p class="pitch">
        "A bluffing game for two to six friends. Everyone has a tell, and everyone can see it but you."
      </p>
      if router.segments().first() == "join" {
        <p><strong>"You've been invited to a table. Sign in to take your seat."</strong></p>
      }
      <a class="button" href="/how-to-play">"How to play"</a>
    </div>
    <SignInForm/>
  </main>
}
